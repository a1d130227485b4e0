// These tests run the real main on a simulated machine.
import server/scenarios {
  CommandResult, becomes_true, check_all_or_nothing, check_concurrent, read_file, run_command,
  start_command, write_file,
}

fn with_tool(scene: fn()) { scenarios.run(main, autostart: false, scene) }

test "each line gets its reply, until the child says goodbye" with scenarios {
  with_tool(() => {
    run = run_command("", input: "How did the cow get round?\n\ncontents\nquit\nthe pig is pink\n")
    expect run.exit_code == 0 and run.stderr == ""
    expect run.stdout.starts_with("\nHow the Cow Got Round\n---")
    expect run.stdout.ends_with("\n\n\n1. How the Cow Got Round\n\n")
  })
}

test "no input gives no output" with scenarios {
  with_tool(() => { expect run_command("") == CommandResult {} })
}

test "help and a muddled line get a reply, and save nothing" with scenarios {
  with_tool(() => {
    expect run_command("", input: "help\nhello\n")
      == CommandResult { stdout: "\n{conversation.help}\n\n\n{conversation.puzzled}\n\n" }
    expect read_file("mythology.json") is none
  })
}

test "a later run tells the same tale, and another file is another mythology" with scenarios {
  with_tool(() => {
    first = run_command("", input: "why is the cow round")
    expect run_command("", input: "why does the cow have a fat tummy") == first
    expect run_command("mythology.json", input: "contents").stdout
      == "\n1. How the Cow Got Round\n\n"
    expect run_command("other", input: "contents").stdout.starts_with("\nNo tales")
  })
}

test "a file that is damaged, or that contradicts itself, is refused and left alone"
    with scenarios {
  with_tool(() => {
    _ = run_command("", input: "the cow has a zorble and a wibble")
    saved = read_file("mythology.json") else panic("it was just saved")
    for bad in [saved.first_bytes(100), "", "\{}", saved.replace("wibble", "zorble")[..]] {
      write_file("mythology.json", bad)
      run = run_command("", input: "the pig is pink")
      expect run.exit_code == 1
        and run.stdout == ""
        and run.stderr.contains("doesn't hold a mythology")
      expect read_file("mythology.json") == bad
    }
  })
}

test "two children who ask at once share one mythology" with scenarios {
  with_tool(() => {
    check_concurrent(
      "",
      "",
      first_input: "the pig has a curly tail",
      second_input: each("the pig has a tail", "the pig has no tail", "book"),
    )
  })
}

test "whatever fails, a line's tales are all saved or none is" with scenarios {
  with_tool(() => {
    _ = run_command("", input: "why is the cow round")
    check_all_or_nothing("", input: "the pig has a curly tail")
  })
}

test "at a terminal there's a greeting, and each line is answered as it's typed" with scenarios {
  with_tool(() => {
    process = start_command("", has_terminal: true)
    expect becomes_true(1s, () => process.stdout().contains("Ask about any animal"))
    process.type_text("why is the cow round\r")
    expect becomes_true(1s, () => process.stdout().contains("And that is how the Cow got round."))
    process.type_text("quit\r")
    expect process.wait_for_exit(1s) == 0
  })
}
