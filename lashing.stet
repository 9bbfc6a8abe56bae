// Works out whether each stack of containers on a ship's deck can be held in heavy rolling.

pub module

import grants
import ./src/checks
import ./src/force
import ./src/motion
import ./src/report
import ./src/shelter
import ./src/stack
import ./src/tables
import ./src/tables/errors
import ./src/tables/reading
import ./src/tables/rows
import ./src/tipping

// The ship's tables.
pub type Tables = tables.Tables
pub type TableError = errors.TableError
pub type Limits = rows.Limits
pub type Position = rows.Position
pub type Rod = rows.Rod
pub type Casting = rows.Casting
pub type Finite = rows.Finite
pub type Positive = rows.Positive
pub type Limit = rows.Limit
pub type LashingName = rows.LashingName

// What the loading program passes in.
pub type Motion = motion.Motion
pub type Swing = motion.Swing
pub type Stack = stack.Stack
pub type Container = stack.Container

// What it gets back.
pub type Report = report.Report
pub type Verdict = report.Verdict
pub type Outcome = report.Outcome
pub type Reason = stack.Reason
pub type ContainerReport = report.ContainerReport
pub type Check = checks.Check
pub type CheckVerdict = checks.CheckVerdict
pub type Part = tipping.Part
pub type Forces = tipping.Forces
pub type Load = tipping.Load
pub type Corners = tipping.Corners
pub type Attitude = motion.Attitude
pub type Roll = motion.Roll
pub type Pitch = motion.Pitch
pub type Force = force.Force
pub type Corner = force.Corner
pub type End = force.End
pub type Side = force.Side

// Reads limits.csv, positions.csv and rods.csv. The tables don't keep the handle.
pub fn read_tables(folder: grants.Readable) -> Tables fails TableError uses files.read {
  // A read takes as long as the disk does, so `terminates` is claimed of the work after it: see
  // src/tables/reading.stet and `Tables.of`.
  claim never panics

  // `uses files.read` alone would allow a file outside the folder.
  claim never uses files except [grants.Readable.read_text]
  claim grants.Readable.read_text.calls.size <= 3
  claim before grants.Readable.read_text(handle, name) {
    handle == folder and name is "limits.csv" | "positions.csv" | "rods.csv"
  }

  reading.read_tables(folder)
}

// Returns a report for each stack, in the same order. Stacks shelter their neighbours from the
// wind, so pass a whole bay in one call. You can pass several plans for one position and compare
// them, and then only what they all cover shelters the next row.
pub fn solve(ship: Tables, design: Motion, stacks: [Stack]) -> List<Report> uses nothing {
  claim terminates
  claim never panics
  claim result.size == stacks.size
  claim every i, each in result {
    report.answers(each, ship, design, stacks[i], shelter.shelters(ship, design, stacks)[i])
  }

  shelters = shelter.shelters(ship, design, stacks)
  List.filled_by(stacks.size, i => report.solve_stack(ship, design, stacks[i], shelters[i]))
}
