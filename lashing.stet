// Works out whether each stack of containers on a ship's deck can be held in heavy rolling.

pub module

import grants
import ./src/force
import ./src/motion
import ./src/stack
import ./src/tables

// The ship's tables.
pub type Tables = tables.Tables
pub type TableError = tables.TableError
pub type Limits = tables.Limits
pub type Position = tables.Position
pub type Rod = tables.Rod
pub type Casting = tables.Casting
pub type Finite = tables.Finite
pub type Positive = tables.Positive
pub type Limit = tables.Limit

// What the loading program passes in.
pub type Motion = motion.Motion
pub type Swing = motion.Swing
pub type Stack = stack.Stack
pub type Container = stack.Container

// What it gets back.
pub type Reason = stack.Reason
pub type Attitude = motion.Attitude
pub type Roll = motion.Roll
pub type Pitch = motion.Pitch
pub type Force = force.Force
pub type Corner = force.Corner
pub type End = force.End
pub type Side = force.Side

// Reads limits.csv, positions.csv and rods.csv. The tables don't keep the handle.
pub fn read_tables(folder: grants.Readable) -> Tables fails TableError uses files.read {
  tables.read_tables(folder)
}
