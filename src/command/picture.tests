// The picture's words and its playback. What it draws is tested in src/picture/.
import server/scenarios { run_command }
import /src/main { small_job, with_tool }
import /src/picture/viewer { Svg }

test "the picture repeats, unless it's to play once" with scenarios {
  with_tool(() => {
    picture = run_command(small_job).stdout
    expect picture.starts_with("<svg ") and picture.ends_with("</svg>\n")
    expect picture.contains("indefinite") and not picture.contains("freeze")
    expect not run_command("{small_job} --once").stdout.contains("indefinite")
  })
}

test "the picture gives each night's speed and outcome, and the supply" with scenarios {
  with_tool(() => {
    picture = run_command(small_job).stdout
    (steady, some(hurried)) = picture.cut_text(">Hurried: 3.41 m/min<") else panic("no heading")
    expect steady.contains(">Steady: 1.7 m/min<")
    expect steady.contains(">No stops. No cold patches. Laid by 22:20.<")
    expect hurried.contains(">1 stop, for 7 min. No cold patches. Laid by 21:57.<")
    expect hurried.contains("the average supply of 2.95 m/min")
  })
}

test "the picture names the passes in its legend, and leaves the causes out" with scenarios {
  with_tool(() => {
    picture = run_command("--haul 90 --cooling 8 --length 100 --passes 1").stdout
    expect picture.contains(">Went cold before 1 pass<")
    expect picture.contains(">No stops. 60 of 60 patches left cold. Laid by 22:50.<")
    expect not picture.contains("Why cold")
  })
}

test "the picture is of tonight's part, and says so across from its title" with scenarios {
  with_tool(() => {
    picture = run_command("--open 23:30").stdout
    line = "Tonight: 320 m of 800 m, to open at 23:30."
    top = Svg.read(picture).frame(none).filter(shape => shape.tag == "text" and shape.area.top < 58)
    expect top.map(shape => (shape.text, shape.class, shape.area.left))
      == [("Keeping the Paver Fed", "title", 20), (line, "end", 1180)]
    expect picture.replace("<text class='end' x='1180' y='38'>{line}</text>", "")
      == run_command("--length 320").stdout.replace("The whole road", "Tonight's part")
  })
}

test "the strips of a cut road are labeled as tonight's part" with scenarios {
  with_tool(() => {
    picture = run_command("--length 2500 --open 05:00").stdout
    expect picture.count(">Tonight's part<") == 2 and picture.count(">1,815 m<") == 2
    expect not picture.contains("The whole road")
  })
}

test "a road that isn't cut keeps its label" with scenarios {
  with_tool(() => {
    picture = run_command(each("--length 800", "--open 01:16")).stdout
    expect picture.count(">The whole road<") == 2 and not picture.contains("Tonight's part")
  })
}

test "the picture shows the hired trucks as if they were the foreman's own" with scenarios {
  with_tool(() => {
    job = "--haul 30 --cooling 5.5"
    expect run_command("{job} --trucks 20,20,20 --hire 20,20,20").stdout
      == run_command("{job} --trucks 20,20,20,20").stdout
  })
}
