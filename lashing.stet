// Works out whether each stack of containers on a ship's deck can be held in heavy rolling.

pub module

import ./src/force
import ./src/motion

pub type Point = motion.Point

pub type Motion = motion.Motion
pub type Swing = motion.Swing
pub type Attitude = motion.Attitude
pub type Roll = motion.Roll
pub type Pitch = motion.Pitch

pub type Force = force.Force
pub type Corner = force.Corner
pub type End = force.End
pub type Side = force.Side
