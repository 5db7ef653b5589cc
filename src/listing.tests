import file_details
import io
import server/scenarios { write_file }
import ./machine {
  expect_report, holds, names_in, on_machine, pause_at_each_operation, restores, with_files,
}
import ./samples { digits, packed_scan, small }

test "other files, links, pipes and hidden names are ignored" with scenarios {
  names = [
    "lab/a.trp", "lab/a.trpx", "lab/.trp", "lab/b/.c.trp", "lab/.d/e.trp", "lab/.d/f.trp",
    "g/h.trp",
  ]
  with_files(names.map(name => (name[..], packed_scan)), () => {
    on_machine(() => {
      file_details.make_symlink("a.trp", "lab/link.trp")
      file_details.make_symlink("../g", "lab/folder")
      file_details.make_pipe("lab/pipe.trp", 0o644)
      io.make_folders("lab/empty")
    })

    _ = expect_report("verify lab", 0, ["ok a.trp", "1 done, 0 same, 0 failed, 7 ignored"])
    _ = expect_report("verify lab/empty", 0, ["0 done, 0 same, 0 failed, 0 ignored"])
    _ = expect_report("verify lab/folder", 0, ["ok h.trp", "1 done, 0 same, 0 failed, 0 ignored"])
  })
}

test "links, pipes and hidden names aren't copied" with scenarios {
  with_files([("lab/a", ""), ("lab/.b", ""), ("lab/.c/d", ""), ("e/f", "")], () => {
    on_machine(() => {
      file_details.make_symlink("a", "lab/link")
      file_details.make_symlink("../e", "lab/folder")
      file_details.make_pipe("lab/pipe", 0o644)
    })

    _ = expect_report("{each("pack-all", "unpack-all")} --copy-others lab store", 0, [
      "copied a",
      "1 done, 0 same, 0 failed, 5 ignored",
    ])
    expect names_in("store") == ["a"]
  })
}

test "the other files in TO stay ignored, however it's named" with scenarios {
  crown_file = digits("0123456789")
  files: [(Str, [u8])] = [
    ("lab/crown.stl", crown_file),
    ("lab/order.xml", "<order/>\n"),
    ("lab/store/earlier.xml", "<order/>\n"),
  ]

  with_files(files, () => {
    on_machine(() => file_details.make_symlink("lab/store", "link"))
    to = each("lab/store", "lab/store/", "./lab/../lab/store", "/here/lab/store", "link")
    _ = expect_report("pack-all --copy-others lab {to}", 0, [
      "packed crown.stl",
      "copied order.xml",
      "2 done, 0 same, 0 failed, 1 ignored",
    ])
  })
}

test "the other files in TO stay ignored at any depth, but not its crowns or its neighbors"
    with scenarios {
  files: [(Str, [u8])] = [
    ("lab/a/order", "new"),
    ("lab/a/store/a/order", "old"),
    ("lab/a/store/b.stl", small),
    ("lab/a/store2/c", ""),
    ("lab/store/d", ""),
  ]

  with_files(files, () => {
    command = "pack-all --copy-others --force --remove lab lab/a/store"
    _ = expect_report(command, 0, [
      "removed a/order",
      "removed a/store/b.stl",
      "removed a/store2/c",
      "removed store/d",
      "4 done, 0 same, 0 failed, 1 ignored",
    ])
    _ = expect_report(command, 0, ["0 done, 0 same, 0 failed, 4 ignored"])
    expect holds("lab/a/store/a/order", "new") and restores("lab/a/store/a/store/b.stl.trp", small)
  })
}

test "the other files in TO stay ignored if another run makes it meanwhile" with scenarios {
  with_files([("lab/a", "order")], () => {
    pause_at_each_operation(
      prepare: () => {
        on_machine(() => io.remove_tree("lab/store"))
        "pack-all --copy-others lab lab/store"
      },
      meanwhile: () => write_file("lab/store/b", "notes"),
      check: (outcome, _) => {
        expect outcome.exit_code == 0 and names_in("lab/store").all(name => name is "a" | "b")
      },
    )
  })
}
