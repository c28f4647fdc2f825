// Refuses a plan that can't be carried out, and gets any other ready to be dealt. Each plan goes
// through `with_lengths_checked` and then `Setup.new`, so its refusals come in this file's order.
part proofs/setup

import ./chains { Chain }
import ./fetch { Fetch }
import ./holds
import ./plan { Blit, Job, Plan, Problem, longest_line, most_stream_bytes }
import ./reservations { Reservations }
import ./rules { Run }
import ./script { Script }
import ./slots
import ./waits

// A plan that was accepted, in the form that dealing needs.
pub type Setup {
  pub readonly fetches: List<Fetch>,
  pub readonly reserved: Reservations,
  pub readonly blits: [Blit],
  pub readonly script: read Script,
  pub readonly frame_slots: i128,
  pub readonly chains: List<Chain>,
}
  claim chains.are_chains_of(@chains, @blits, @blits.size)
    and chains.are_unbroken(@chains, @script.steps)

// Refuses a line or a run that has too many slots, and otherwise returns what the caller's first
// pass over the jobs found. That pass is made here so that its own refusal has its place.
pub inline fn with_lengths_checked<T>(plan: Plan, first_pass: fn() -> T fails Problem) -> T
    fails Problem {
  is_run_too_long = i128(plan.line_slots) * plan.lines > Size.largest()
  if plan.line_slots > longest_line {
    if is_run_too_long { fail :run_too_long } else { fail :line_too_long }
  }

  found = first_pass()  // :outside_memory
  if is_run_too_long { fail :run_too_long }
  found
}

// The script stands in for the plan's steps. `stream_bytes` is what the jobs ask to fetch, if the
// caller will return their streams.
pub fn Setup.new(plan: Plan, script: Script, stream_bytes: i128 = 0) -> Setup fails Problem {
  require plan.line_slots <= longest_line, i128(plan.line_slots) * plan.lines <= Size.largest()
  claim if succeeds {
    identical(result.reserved.uses, Run.of(plan).uses)
      and result.reserved.line_slots == plan.line_slots
  }

  claim if succeeds { fetch.are_fetches_of(result.fetches, plan) }
  claim if succeeds {
    reservations.are_uses_by(result.reserved.uses, result.fetches, plan.line_slots)
  }

  claim if succeeds {
    identical(result.blits, plan.copier[..]) and identical(result.script, script)
  }

  claim if succeeds { result.frame_slots == plan.frame_lines * plan.line_slots }
  claim if succeeds {
    rules.has_no_deadlock(plan.copier, script.steps, plan.frame_lines)
  }

  claim if succeeds {
    every line in 0..plan.lines { plan.reserves_once(line) }
  }

  all_chains = chains.chains_of(plan.copier, script)  // :blit_too_large
  fetches = fetch.fetches_of(plan)                    // :outside_line, :below_last_line, :no_slots

  // Both branches find a :clash. The lines' masks can take gigabytes, so they aren't made for a
  // plan that's sure to be refused.
  masks: Reservations? = if stream_bytes <= most_stream_bytes {
    Reservations.new(plan.line_slots, plan.lines, fetches)
  } else {
    holds.check_apart(holds.holds_of(fetches, plan.lines), plan.lines)
    none
  }

  waits.check(plan, all_chains, script)  // :no_such_job, :no_frames, :deadlock
  reserved = take masks else fail :streams_too_large

  prove every slot, use in reserved.uses { use == rules.use_of(plan, slot) } by {
    use_by_plan(fetches, plan, slot)
  }

  prove every line in 0..plan.lines { plan.reserves_once(line) } by {
    apart_in_plan(fetches, plan, line)
  }

  Setup {
    fetches,
    reserved,
    blits: plan.copier,
    script,
    frame_slots: plan.frame_slots(),
    chains: all_chains,
  }
}
