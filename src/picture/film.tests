const film = Film { from: 100 * second, until: 300 * second, speedup: 10, repeats: true }

test "keys are cut to the film, and a still viewer sees the end" {
  keys = [
    Key { at: 0, x: 0 },
    Key { at: 200 * second, x: 20, y: 4 },
    Key { at: 400 * second, x: 0 },
  ]
  expect film.animate(:slide, keys, "<path/>").xml()
    == "<g transform='translate(10 2)'><animateTransform attributeName='transform' type='translate' "
      + "values='10 2;20 4;10 2' keyTimes='0;0.5;1' dur='20s' repeatCount='indefinite'/>\n<path/></g>"
}

test "what appears stays to the end, and a film that plays once stays there" {
  expect Film { ..film, repeats: false }.appear(150 * second, "<path/>").xml()
    == "<g opacity='1'><animate attributeName='opacity' values='0;0;1;1' keyTimes='0;0.25;0.25;1' "
      + "dur='20s' fill='freeze'/>\n<path/></g>"
}
