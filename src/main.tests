// These tests run the real main on a simulated machine.
import server/scenarios { CommandResult, run_command }

fn with_tool(scene: fn()) { scenarios.run(main, autostart: false, scene) }

test "each line gets its reply, until the child says goodbye" with scenarios {
  with_tool(() => {
    run = run_command("", input: "How did the cow get round?\n\ncontents\nquit\nthe pig is pink\n")
    expect run.exit_code == 0 and run.stderr == ""
    expect run.stdout.starts_with("\nHow the Cow Got Round\n---")
    expect run.stdout.ends_with("\n\n\n1. How the Cow Got Round\n\n")
  })
}

test "no input gives no output" with scenarios {
  with_tool(() => { expect run_command("") == CommandResult {} })
}
