// Folders in which the client's files are links.
import file_details
import io
import system
import server/scenarios { main_host, read_file, run_command, write_file }
import ../main { with_tool }
import ../old_reader { Reader }
import ./clients {
  LayoutChange, expect_refused, po, publish_first, queue, read_by_client, second_release,
}
import ./machine { move_export, set_mode, survey }

test "the export doesn't replace the map or the fields file" with scenarios {
  with_tool(() => {
    publish_first()
    if each(true, false) {
      write_file("out/export.tsv", "[{po}, {queue}]")
      expect_refused(
        "layout out/export.tsv records out",
        "out/export.tsv: the export would replace it",
      )
    } else {
      scenarios.remove_file("out/export.tsv")
      main_host().run_function(() => file_details.make_symlink("map.json", "out/export.tsv"))
      expect_refused("layout fields records out", "out/map.json: the export would replace it")
    }
  })
}

const every_file: List<Text> = ["layout", "fields", "records", "map.json", "export.tsv"]

test "if any two of a run's files are one, it's refused, and none of them changes" with scenarios {
  (link, target) = (each(every_file), each(every_file))
  if link == target { return }
  is_new_client = each(true, false)
  with_tool(() => {
    if not is_new_client { publish_first() }
    main_host().run_function(() => {
      io.make_folders("out")
      for name in every_file[..3] { io.rename("./{name}", "out/{name}") }

      // If only the link's name has a file, that's the one that both names get.
      if io.exists("out/{link}") and not io.exists("out/{target}") {
        io.rename("out/{link}", "out/{target}")
      }

      io.remove("out/{link}")
      file_details.make_symlink_below(io.Folder.open_to_edit("out"), link, target)
    })

    before = every_file.map(name => read_file("out/{name}"))
    expect run_command("out/layout out/fields out/records out --new-client").exit_code == 2
    expect every_file.map(name => read_file("out/{name}")) == before
  })
}

test "an export that's replaced keeps its permissions, and a link to it still works"
    with scenarios {
  with_tool(() => {
    publish_first()
    main_host().run_function(() => {
      io.rename("out/export.tsv", "out/private.tsv")
      file_details.chmod("out/private.tsv", 0o600)
      file_details.make_symlink("private.tsv", "out/export.tsv")
    })

    expect run_command(second_release(each(LayoutChange.all))).exit_code == 0
    main_host().run_function(() => {
      expect file_details.link_target("out/export.tsv") == "private.tsv".bytes
      expect io.read_text("out/export.tsv").contains("\n3\torder\tpaid\tB")
      expect file_details.metadata("out/private.tsv", true) is some(details)
        and (details.mode & 0o777) == 0o600
    })
  })
}

test "an export is written through a link to a folder that can't be listed" with scenarios {
  with_tool(() => {
    publish_first()
    move_export(:in_own_folder, 0o640)
    set_mode("out/safe", 0o300)
    ran = run_command(second_release(each(LayoutChange.all)))
    expect ran.stderr == "" and ran.exit_code == 0
    expect read_by_client("out/safe/export.tsv") == "3 po=B"
  })
}

test "an absolute link to a missing file in the folder is written through" with scenarios {
  (folder, spelling) = (each("out", "alias"), each("out", "alias", "out/../out"))
  with_tool(() => {
    publish_first()
    main_host().run_function(() => {
      io.remove("out/export.tsv")
      file_details.make_symlink("out", "alias")
      target = system.any_path("{io.real_path(".")}/{spelling}/linked.tsv")
      file_details.make_symlink(target, "out/export.tsv")
    })

    ran = run_command(second_release(each(LayoutChange.all)).replace(" out", " {folder}"))
    expect ran.stderr == "" and ran.exit_code == 0
    expect read_by_client("out/linked.tsv") == "3 po=B"
  })
}

test "a column can be added through a link that goes up and back" with scenarios {
  with_tool(() => {
    publish_first()
    main_host().run_function(() => {
      io.rename("out/export.tsv", "out/real.tsv")
      file_details.make_symlink("../out/real.tsv", "out/export.tsv")
    })

    ran = run_command(second_release(:added_column))
    expect ran.stderr == "" and ran.exit_code == 0
    expect read_by_client("out/real.tsv") == "3 po=B"
  })
}

test "nothing is written through a link that ends in a slash" with scenarios {
  with_tool(() => {
    publish_first()
    main_host().run_function(() => {
      io.rename("out/export.tsv", "out/.export.tsv.set-aside")
      file_details.make_symlink("real.tsv/", "out/export.tsv")
    })

    before = survey()
    expect run_command(second_release(:added_column)).exit_code == 3 and survey() == before
  })
}

// The steps that a relative link can take from each folder. Some of them are links too.
table Step   | from: Str  | spelling: Str | to: Str    | link_target: Str {
  up         | "out"      | ".."          | "."        | ""
  down       | "out"      | "safe"        | "out/safe" | ""
  round      | "out"      | "round"       | "out/safe" | "../out/safe"
  away       | "out"      | "away"        | "out2"     | "../out2"
  from_below | "out/safe" | ".."          | "out"      | ""
  enter      | "."        | "out"         | "out"      | ""
  alias      | "."        | "alias"       | "out"      | "out"
  next_door  | "."        | "out2"        | "out2"     | ""
  from_there | "out2"     | ".."          | "."        | ""
  back       | "out2"     | "back"        | "out"      | "../out"
}

// Walks from the client's folder, and returns the way as a link spells it, and where it ends.
fn walk(turns: [u8]) -> (Text, Text) {
  var way = "", here = "out"
  for turn in turns {
    steps = Step.all.filter(step => step.from == here)
    step = steps[Int(turn) % steps.size]
    (way, here) = ("{way}{step.spelling}/", step.to)
  }

  (way, here)
}

// Which of the client's files is a link, and what that file is called where the link ends, if it
// isn't missing.
table Linked     | link: Str    | kept_as: Str? {
  export         | "export.tsv" | "real"
  set_aside      | "export.tsv" | ".export.tsv.set-aside"
  missing_export | "export.tsv" | none
  map            | "map.json"   | "real"
}

type Turns = List<u8> where it.size <= 6

test "however a relative link is spelled, it works just if it ends in the folder" (
  turns: Turns,
  linked: Linked,
  is_by_second_link: Bool,
  change: LayoutChange,
) with scenarios {
  (way, end) = walk(turns)
  with_tool(() => {
    publish_first()
    set_mode("out/{linked.link}", 0o600)
    main_host().run_function(() => {
      io.make_folders("out/safe")
      io.make_folders("out2")
      for step in Step.all.filter(step => step.link_target != "") {
        at = system.any_path("{step.from}/{step.spelling}")
        file_details.make_symlink(system.any_path(step.link_target), at)
      }

      link: Path = "out/{linked.link}"
      if linked.kept_as is some(name) { io.rename(link, system.any_path("{end}/{name}")) }
      io.remove(link)
      if is_by_second_link { file_details.make_symlink("second", link) }
      at: Path = if is_by_second_link { "out/second" } else { link }
      file_details.make_symlink(system.any_path("{way}real"), system.any_path(at.display()))
    })

    (before, real) = (survey(), read_file("{end}/real"))
    ran = run_command(second_release(change))
    if end is "." | "out2" {
      expect ran.exit_code == 2 and survey() == before and read_file("{end}/real") == real
      return
    }

    expect ran.stderr == "" and ran.exit_code == 0
    expect read_file("{end}/real") != real and read_file("{end}/.export.tsv.set-aside") is none
    expect survey().any(item => item.name == linked.link and item.is_link)
    main_host().run_function(() => {
      expect Reader.open(io.read_text("out/map.json"), io.read_text("out/export.tsv")).next()?.id
        == "3"
      mode = file_details.metadata(system.any_path("{end}/real"), false)?.mode
      expect (mode == 0o600) == (linked.kept_as is not none)
    })
  })
}
