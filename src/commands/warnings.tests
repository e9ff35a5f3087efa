// Scenes for the warnings that no later run could give, which no command may hide.
import server/scenarios { CommandResult, main_host, remove_file, run_command, wait, write_file }
import ../main { make_backup, with_backup, with_mute_switch }
import ../page { page_size }
import ../testing/answers { listed_slots, printed, replaced_note }
import ../testing/store_files { fill_slots, pages_file }

const lost_north = "gap: north, edition 2, all of it, so edition 1 stands"

// Leaves "s" with three things that are only said once. It has lost edition 2 of "north", its slot
// 8 is blank, and a copy from "t" will replace the edition 2 of "south" that was typed in it.
fn make_news() {
  _ = run_command("put s south", input: "typed in s\n")
  backup = pages_file("s")
  _ = run_command("put s north cd")
  write_file("s/pages", backup + List.filled(page_size, u8(0)))
  wait(1s)
  _ = run_command("put t south ab")
}

fn output_of(answer: CommandResult) -> Text { answer.stdout + answer.stderr }

test "a copy that's killed doesn't hide a lost edition, a blank slot or replaced text"
    with scenarios {
  set_time_limit(300s)
  with_backup(() => {
    make_news()
    first = simulate(only: [:crash], () => run_command("copy t s"))
    heard = output_of(first) + output_of(run_command("copy t s"))
    expect heard.contains(lost_north) and heard.contains("blank: slot 8")
    expect heard.contains(replaced_note("south, edition 2"))
  })
}

test "a copy that fails at any sync doesn't hide that it replaced text" with scenarios {
  with_backup(() => {
    make_news()
    syncs = each(0..12)
    main_host().edit_disk(disk => { disk.syncs_before_failure = syncs })
    first = run_command("copy t s")
    main_host().edit_disk(disk => { disk.syncs_before_failure = none })
    heard = first.stderr + run_command("copy t s").stderr
    expect heard.contains(replaced_note("south, edition 2"))
  })
}

// Every command that may scavenge "s".
table Newsworthy | arguments: Str {
  copy_in        | "copy t s"
  put            | "put s west ab"
  remove         | "remove s north"
  get            | "get s south"
  list           | "list s"
  scavenge       | "scavenge s"
  clear          | "scavenge s --clear"
}

// Whatever became of a run after `make_news`, it or the next one has told the user all of it.
fn expect_news_is_heard(first: CommandResult, next: Str) {
  heard = output_of(first) + output_of(run_command(next))
  unprefixed = heard.replace("sexton: ", "").replace("in s, before the copy: ", "")
  expect listed_slots(unprefixed, "blank").has(8)

  // Only the directory knew of the lost edition, and one that can't be read counts as missing.
  is_directory_unread = Fs.read.calls.any(call => call.result is :failed(:other))
  expect unprefixed.lines().has(lost_north) or is_directory_unread
  is_replaced = run_command("get s south").stdout != "typed in s\n"
  expect heard.contains(replaced_note("south, edition 2")) or not is_replaced
}

test "however a command ends, it or the next scavenge or copy gives every warning" with scenarios {
  set_time_limit(600s)
  command = each(Newsworthy.all)
  next = if command is :copy_in { each("scavenge s", "copy t s") } else { "scavenge s" }
  with_backup(() => {
    make_news()
    expect_news_is_heard(simulate(() => run_command(command.arguments)), next)
  })
}

test "a warning that can't be printed is left for the next run" with scenarios {
  with_mute_switch(() => {
    make_backup()
    make_news()
    write_file("mute", "")
    command = each(Newsworthy.all)
    first = run_command(command.arguments)
    remove_file("mute")
    expect first.exit_code == match command {
      :copy_in | :put | :remove => 3
      :get | :list => 0
      :scavenge | :clear => 4
    }

    expect_news_is_heard(first, each("scavenge s", "copy t s"))
  })
}

test "standard error is only needed for a warning that no later run could give" with scenarios {
  with_mute_switch(() => {
    for command in ["init t", "put t south ab"] { _ = run_command(command) }
    remove_file("s/directory")
    fill_slots("s", 0, 1, 0xff)
    write_file("mute", "")
    expect run_command("put s west ab").exit_code == 0

    // Both stores have an edition 1 of "south".
    expect run_command("copy t s").exit_code == 3
    expect run_command("get s south") == printed("Ada\n")
  })
}
