// Types the questions that the teller suggests.
import server/scenarios { run_command }
import ./runs { gains, losses, saved_titles, titles_after, with_tool }

// The questions that a reply quotes, as they would be copied from the screen.
fn suggestions_after(line: Str) -> List<Text> {
  reply = run_command("", input: line).stdout
  expect reply.starts_with("\nNo tale tells yet")
  reply.split('"').filter(piece => piece.ends_with("?")).map(piece => "{piece}")
}

test "the questions that the teller suggests bring the origin and the loss" with scenarios {
  (line, what) = each(("Do cows have horns?", "Horns"), ("Can the cow fly?", "Power to Fly"))
  with_tool(() => {
    suggested = suggestions_after(line)
    expect suggested.size == 2
    _ = titles_after(suggested[..1])
    expect saved_titles().size == 1 and gains(saved_titles(), "the Cow", what).size == 1
    _ = titles_after(suggested[1..])
    expect saved_titles().size == 1 and losses(saved_titles(), "the Cow", what).size == 1
  })
}

test "of a look, the teller only suggests asking why it's so" with scenarios {
  with_tool(() => {
    suggested = suggestions_after("Is the cow round?")
    expect suggested.size == 1 and titles_after(suggested) == ["1. How the Cow Got Round"]
  })
}
