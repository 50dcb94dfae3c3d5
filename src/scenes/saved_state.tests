// A saved state that's missing, damaged or old, or that can't be written.
import server/scenarios {
  Peers, read_file, read_file_bytes, run_command, set_disk_fault, start_command, wait, write_file,
}
import ../desk {
  alerts, damage_refusal, no_plan_refusal, printed_lines, restore_state, shown_status, stop,
  submit_plan, try_submit, unusable_folder, work_for,
}
import ../fakes { Newsroom }
import ../main { at_desk }
import ../plan_text { bare, covered, edition_due, from_start, plan_of, with_last_call }

with scenarios

with Peers = Newsroom {}

test "a missing or damaged state is reported, and never replaced" {
  at_desk(() => {
    expect run_command("status desk") == no_plan_refusal
    write_file("desk/state", "junk")
    expect try_submit(plan_of([], [])) == damage_refusal
    expect read_file("desk/state") == "junk"
  })
}

test "a saved paper whose proof is of other text is refused as damaged" {
  at_desk(() => {
    submit_plan([], [bare("front", "storm")])
    _ = work_for(1s)
    saved = read_file_bytes("desk/state") else panic("the worker has saved it")
    at = saved.find_bytes("STORM") else panic("the edited text is saved")
    write_file("desk/state", concat([saved[..at], "FLOOD", saved[at + 5..]]))
    expect run_command("status desk") == damage_refusal

    // With the proof's copy changed too, it's read, so the rule is what refused it.
    write_file("desk/state", saved.replace("STORM", "FLOOD"))
    expect shown_status() == "page front: complete\n"
  })
}

// The program saved this before it had last calls. Its alert for `town` wasn't announced yet.
const old_state = """
  hJcXK6Qru9j0YkRjaXR5gi8+QpphRWZyb250HgB8aC3wdg5hwu40RHRvd25hRGFydHNkRWVhcmx5ghkFdUmCLz5CmmFFZnJv
  bnQeAFDLwWdkBsHeSmBEdG93boIZBXVJgi8+QpphRGFydHMeAFkIwmdkBsHuNGFEYXJ0c2RFZnJvbnSDK3ta9Mf1hPowVYXE
  2tjzgsTa2PNhRHBpZXJFc3Rvcm3BgqaCxNrY82FJcGllci1jbXlrRVNUT1JNwYKmYUlwaWVyLWNteWvBgqZFU1RPUk0A4ERh
  cnRzgyt7WvTH9YT6MFWFxNrY84LE2tjzYER0eXBvwTieTnRoZXJlJ3MgYSB0eXBvwYKmYMGCpkRUWVBPAOA=
  """

test "a folder from before there were last calls goes on working" {
  at_desk(() => {
    restore_state(old_state)
    Peers.proofed.push(("front", "STORM", ["pier-cmyk"]))
    expect run_command("outlook desk")
      == printed_lines(["edition city would print, with no fallbacks"])
    expect work_for(5s)
      == ["ALERT edition town is blocked: no complete page or approved fallback for arts"]

    editions = [
      edition_due("early", "2027-01-06T14:44:16Z", ["front"]),
      with_last_call(from_start(0s), edition_due("city", from_start(10s), ["front"])),
    ]
    submit_plan(editions, [bare("front", "storm")])
    expect work_for(10s) == ["edition city is frozen, with no fallbacks", "edition city is printed"]
    expect Peers.print_runs.keys() == ["city"] and Peers.stage_calls.is_empty()
  })
}

test "nothing is printed until it's saved, and the worker outlasts a full disk" {
  at_desk(() => {
    submit_plan([edition_due("first", from_start(10s), ["front"])], [covered("front", "storm")])
    process = start_command("run desk")
    wait(5s)
    set_disk_fault(:full)
    wait(30s)
    expect Peers.print_runs.is_empty()
    expect process.stdout().count(unusable_folder) == 1

    set_disk_fault(:ok)
    wait(5s)
    stop(process)
    expect Peers.print_runs["first"] == ["STORM"] and alerts().size == 1
  })
}

test "an answer that comes while the disk is full is kept, and each spell of that is an alert" {
  at_desk(() => {
    submit_plan([], [covered("front", "slow")])
    process = start_command("run desk")
    for (spell, calls_made) in [(1, 2), (2, 3)] {
      wait(5s)
      set_disk_fault(:full)
      wait(20s)
      expect Peers.stage_calls.size == calls_made
      set_disk_fault(:ok)
      wait(2s)
      expect alerts().count(line => line.starts_with(unusable_folder)) == spell
    }

    stop(process)
    expect Peers.stage_calls.size == 3 and shown_status() == "page front: complete\n"
  })
}
