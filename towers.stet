// An engine for two-player games of splitting and spreading stacks.

pub module

import ./engine/tower

pub type Height = tower.Height

pub type Player = tower.Player
pub type Tower = tower.Tower
