// Runs the real main on a simulated machine, for tests that go by what it prints and saves.
import server/scenarios { run_command, write_file }
import ./main
import ./talks

pub fn with_tool(scene: fn()) { scenarios.run(main.main, autostart: false, scene) }

// Types the lines in one run, and returns the last reply with its line breaks taken out.
pub fn last_reply(lines: [Text]) -> Text {
  run = run_command("", input: lines.join("\n"))
  expect run.exit_code == 0 and run.stderr == ""
  (run.stdout.split_text("\n\n\n").last() else "").words().list().join(" ")
}

// The titles of the tales that one run prints.
pub fn titles_for(line: Str) -> List<Text> { talks.titles_in(run_command("", input: line).stdout) }

// In the order of the alphabet, and without their numbers.
pub fn saved_titles() -> List<Text> {
  run_command("", input: "contents").stdout
    .lines()
    .filter_map(line => "How {try line.cut_text(". How ").1}")
    .sorted()
}

// Returns the titles in the book after these lines, each of which is typed in a run of its own.
pub fn titles_after(lines: [Text]) -> List<Text> {
  write_file("mythology.json", `{"tales":[]}`)
  for line in lines { expect run_command("", input: line).exit_code == 0 }
  run_command("", input: "contents").stdout.trim().lines().map(title => "{title}")
}

// The titles in which an animal gains what a title calls "Long Tail" or "Power to Fly".
pub fn gains(titles: [Text], who: Str, what: Str) -> List<Text> {
  titles.filter(title => {
    title == "How {who} Got Its {what}"
      or title == "How {who} {what.replace("Power", "Learned")}"
      or (title.starts_with("How {who} Won") and title.ends_with("'s {what}"))
  })
}

pub fn losses(titles: [Text], who: Str, what: Str) -> List<Text> {
  titles.filter(title => title == "How {who} Lost Its {what}" or title.ends_with("{who}'s {what}"))
}
