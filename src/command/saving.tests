// The files that `--map` and `--save` write, and the ones that they mustn't overwrite.
import server/scenarios { run_command }
import ../main { heading_row, mine_alone, refusal, with_site, write_lines }
import ../site
import ./sites { across_the_field, along_the_road, field, roadside }

test "the map shows the strip to scale, and escapes names" with scenarios {
  with_site(roadside, () => {
    expect run_command("{along_the_road} --map out.svg").exit_code == 0
    map = scenarios.read_file("out.svg") else panic("it was saved")
    expect map.contains("points='80.00,400.00 880.00,400.00'")
      and map.contains("stroke-width='160'")
    expect map.contains("<path d='M4 1H6v1H4zM4 2H5v1H4z' fill='#6db3d9'/>")
    expect map.contains("8 Bo &amp; Co: 200 m²")
  })
}

test "--save replaces its file with the routes, and leaves the report as it was" with scenarios {
  with_site(roadside, () => {
    scenarios.write_file("out.csv", "older")
    expect run_command("{along_the_road} --save out.csv --map out.svg")
      == run_command(along_the_road)
    expect scenarios.read_file("out.csv")
      == "line,easting,northing\n1,1005.00,2005.00\n1,1055.00,2005.00\n"
  })
}

test "a search that fails saves nothing" with scenarios {
  with_site(roadside, () => {
    command = "site --from 1005,2005 --to 1055,2025 --width 10 --save out"
    expect run_command(command).exit_code == 1
    expect scenarios.read_file("out") is none
    scenarios.write_file("out", "older")
    expect run_command(command).exit_code == 1
    expect scenarios.read_file("out") == "older"
  })
}

test "an output can't replace an input, and one that can't be saved exits with 3" with scenarios {
  with_site(roadside, () => {
    for option in ["--map", "--save"] {
      for input in site.Input.all {
        expect run_command("{along_the_road} {option} site/{input.file_name}")
          == refusal(2, "{option} would overwrite {input.file_name}")
      }

      expect run_command("{along_the_road} {option} missing/out")
        == refusal(3, "the output is incomplete: missing/out: no such file or folder")
    }
  })
}

test "--save can't replace the lines, under another spelling" with scenarios {
  rows = "whole,10,30\nwhole,110,30\n"
  with_site(field, () => {
    write_lines(rows)
    expect run_command("{across_the_field} --lines mine.csv --save ./mine.csv")
      == refusal(2, "--save would overwrite the --lines file")
    expect scenarios.read_file("mine.csv") == heading_row + rows
  })
}

test "--save and --map can't share a file, whether or not it exists" with scenarios {
  with_site(roadside, () => {
    both = "{along_the_road} --save out --map {each("out", "./out", "site/../out")}"
    expect run_command(both) == refusal(2, "--save and --map would overwrite each other")
    expect scenarios.read_file("out") is none
    scenarios.write_file("out", "older")
    expect run_command(both) == refusal(2, "--save and --map would overwrite each other")
    expect scenarios.read_file("out") == "older"
  })
}

test "lost output outranks a faulty line" with scenarios {
  with_site(roadside, () => {
    write_lines("a,1005,2004\na,1055,2005\n")
    expect run_command("{mine_alone} --map missing/out.svg").exit_code == 3
  })
}

test "a --map that would overwrite is reported before a mistake in the inputs, and a --save after"
    with scenarios {
  with_site(roadside, () => {
    write_lines("")
    command = "{along_the_road} --lines mine.csv"
    expect run_command("{command} --map mine.csv")
      == refusal(2, "--map would overwrite the --lines file")
    expect run_command("{command} --save mine.csv") == refusal(2, "mine.csv: there are no lines")
  })
}
