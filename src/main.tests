// Checks the commands and saving, by running the real main on a simulated machine.
import server/scenarios {
  CommandResult, becomes_true, check_all_or_nothing, check_concurrent, read_file, run_command,
  start_command, write_file,
}
import ./mythology { Mythology }
import ./reading/reading
import ./runs { saved_titles, with_tool }

test "each line gets its reply, until the child says goodbye" with scenarios {
  with_tool(() => {
    run = run_command("", input: "How did the cow get round?\n\ncontents\nquit\nthe pig is pink\n")
    expect run.exit_code == 0 and run.stderr == ""
    expect run.stdout.starts_with("\nHow the Cow Got Round\n---")
    expect run.stdout.ends_with("\n\n\n1. How the Cow Got Round\n\n")
  })
}

test "each command has other words, and nothing is read after a goodbye" with scenarios {
  (asked, goodbye) = ("Why is the cow round?", each("Good night!", "exit", "bye"))
  with_tool(() => {
    run = run_command("", input: "{asked}\nlist\ncollection\n{goodbye}\nThe pig is pink")
    expect run.exit_code == 0 and run == run_command("other", input: "{asked}\ncontents\nbook")
    expect saved_titles() == ["How the Cow Got Round"]
  })
}

test "no input gives no output" with scenarios {
  with_tool(() => { expect run_command("") == CommandResult {} })
}

test "help and a muddled line get a reply, and save nothing" with scenarios {
  with_tool(() => {
    expect run_command("", input: "help\nhello\n")
      == CommandResult { stdout: "\n{conversation.help}\n\n\n{conversation.puzzled}\n\n" }
    expect read_file("mythology.json") is none
  })
}

test "a later run tells the same tale, and another file is another mythology" with scenarios {
  with_tool(() => {
    first = run_command("", input: "why is the cow round")
    expect run_command("", input: "why does the cow have a fat tummy") == first
    expect run_command("mythology.json", input: "contents").stdout
      == "\n1. How the Cow Got Round\n\n"
    expect run_command("other", input: "contents").stdout.starts_with("\nNo tales")
  })
}

test "a file that is damaged, or that contradicts itself, is refused and left alone"
    with scenarios {
  with_tool(() => {
    _ = run_command("", input: "the cow has a zorble and a wibble")
    saved = read_file("mythology.json") else panic("it was just saved")
    for bad in [saved.first_bytes(100), "", "\{}", saved.replace("wibble", "zorble")[..]] {
      write_file("mythology.json", bad)
      run = run_command("", input: "the pig is pink")
      expect run.exit_code == 1
        and run.stdout == ""
        and run.stderr.contains("doesn't hold a mythology")
      expect read_file("mythology.json") == bad
    }
  })
}

test "a tale that can't be saved isn't shown, and no folder is made for it" with scenarios {
  with_tool(() => {
    run = run_command("nowhere/x.json", input: "Why is the cow round?")
    expect run.exit_code == 1 and run.stdout == "" and run.stderr.contains("nowhere/x.json")
    listed = run_command("nowhere/x.json", input: "contents")
    expect listed.exit_code == 0 and listed.stdout.starts_with("\nNo tales have been told yet.")

    // A folder of that name would be in the way of this book.
    expect run_command("nowhere", input: "Why is the cow round?").exit_code == 0
  })
}

test "two children who ask at once share one mythology" with scenarios {
  with_tool(() => {
    check_concurrent(
      "",
      "",
      first_input: "the pig has a curly tail",
      second_input: each("the pig has a tail", "the pig has no tail", "book"),
    )
  })
}

test "whatever fails, a line's tales are all saved or none is" with scenarios {
  with_tool(() => {
    _ = run_command("", input: "why is the cow round")
    check_all_or_nothing("", input: "the pig has a curly tail")
  })
}

test "at a terminal there's a greeting, and each line is answered as it's typed" with scenarios {
  with_tool(() => {
    process = start_command("", has_terminal: true)
    expect becomes_true(1s, () => process.stdout().contains("Ask about any animal"))
    process.type_text("why is the cow round\r")
    expect becomes_true(1s, () => process.stdout().contains("And that is how the Cow got round."))
    process.type_text("quit\r")
    expect process.wait_for_exit(1s) == 0
  })
}

test "saving between lines changes no reply, and the book has all that was told" with scenarios {
  lines = [
    "Wugs and frogs have long legs and no wings, and can fly",
    "The frog has short legs, no tail and a mouth",
    "Foxes and wugs have curly tails and can't talk",
  ]

  with_tool(() => {
    var told = Mythology()
    for line in lines {
      reply = conversation.tell(edit told, reading.reading_of(line).questions)
      expect run_command("", input: line) == CommandResult { stdout: "\n{reply}\n\n" }
    }

    expect run_command("", input: "book\ncontents\nabout the frog").stdout
      == "\n{book.collection(told)}\n\n\n{book.contents(told)}\n\n\n{book.contents(told, "frog")}\n\n"
  })
}

test "of two children who ask at once, only one has the Pig's wings won" with scenarios {
  with_tool(() => {
    check_concurrent(
      "",
      "",
      first_input: "the wug won the pig's wings",
      second_input: each("the zorb got its wings from the pig", "the wug has wings"),
    )
  })
}
