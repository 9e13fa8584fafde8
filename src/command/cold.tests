// Why patches went cold.
import server/scenarios { run_command }
import /src/main { nights_of, summary_of, with_tool }

test "each night says why its patches went cold" with scenarios {
  with_tool(() => {
    expect nights_of("--trucks 20,20,20,20 --haul 45 --width 5") == """
      Steady:  1.11 m/min, limited by the trucks' round trip.
               No stops. 1 of 640 patches left cold. Laid by 09:54.
               Why cold: 1 rolled too late.
      Hurried: 2.22 m/min, for comparison.
               5 stops, for 220 min. 36 of 640 patches left cold. Laid by 07:35.
               Why cold: 36 too near the paver to roll.
      """

    expect nights_of("--trucks 20,20 --haul 30 --width 5") == """
      Steady:  0.65 m/min, limited by the trucks' round trip.
               No stops. 628 of 640 patches left cold. Laid by 18:11.
               Why cold: 508 too near the paver to roll, 120 rolled too late.
      Hurried: 1.3 m/min, for comparison.
               11 stops, for 318 min. 76 of 640 patches left cold. Laid by 13:14.
               Why cold: 76 too near the paver to roll.
      """

    expect nights_of("--cooling 8 --hurry 4.3") == """
      Steady:  4.11 m/min, limited by the cooling of the mat.
               No stops. 204 of 480 patches left cold. Laid by 00:46.
               Why cold: 204 rolled too late.
      Hurried: 4.3 m/min, for comparison.
               No stops. 260 of 480 patches left cold. Laid by 00:37.
               Why cold: 260 rolled too late.
      """
  })
}

test "asphalt that's laid cold comes first, and thousands have commas" with scenarios {
  with_tool(() => {
    expect nights_of("--haul 90 --cooling 8 --length 2000") == """
      Steady:  1.22 m/min, limited by the trucks' round trip.
               No stops. 1,200 of 1,200 patches left cold. Laid by 01:59+2d.
               Why cold: 1,200 laid cold.
      Hurried: 2.44 m/min, for comparison.
               7 stops, for 623 min. 1,200 of 1,200 patches left cold. Laid by 22:42+1d.
               Why cold: 1,200 laid cold.
      """

    expect nights_of("--haul 60 --cooling 8") == """
      Steady:  1.77 m/min, limited by the trucks' round trip.
               No stops. 480 of 480 patches left cold. Laid by 05:41.
               Why cold: 93 laid cold, 387 too near the paver to roll.
      Hurried: 3.55 m/min, for comparison.
               3 stops, for 175 min. 480 of 480 patches left cold. Laid by 04:50.
               Why cold: 477 too near the paver to roll, 3 rolled too late.
      """
  })
}

test "the rollers aren't blamed for asphalt that they couldn't save" with scenarios {
  with_tool(() => {
    run = run_command("--haul 90 --cooling 8 --length 100")
    expect run.stdout.contains(">Went cold before 4 passes<")
    expect run.stderr.count("\n         Why cold: 60 laid cold.\n") == 2
    expect summary_of("--trucks 20,20 --haul 30 --width 5")
      .contains("Why cold: 508 too near the paver to roll, 120 rolled too late.")
  })
}
