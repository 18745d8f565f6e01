// Makes each call through either module, so that one test can cover both.

import lanesort { Direction, Ties }
import ../core/items { IndexItem, Item }
import ../one_core

pub type Cores = every_core | one_core

// How to sort, and a seed for the rest.
pub data Trial { cores: Cores, direction: Direction, seed: u32 }

pub fn Cores.sort<K: Item>(self, edit keys: [K], direction: Direction) {
  match self {
    :every_core => lanesort.sort(edit keys, direction)
    :one_core => one_core.sort(edit keys, direction)
  }
}

pub fn Cores.sort_first<K: Item>(self, edit keys: [K], count: Size, direction: Direction) {
  match self {
    :every_core => lanesort.sort_first(edit keys, count, direction)
    :one_core => one_core.sort_first(edit keys, count, direction)
  }
}

pub fn Cores.sort_ranks<K: Item>(self, edit keys: [K], from: Size, to: Size, direction: Direction) {
  match self {
    :every_core => lanesort.sort_ranks(edit keys, from, to, direction)
    :one_core => one_core.sort_ranks(edit keys, from, to, direction)
  }
}

pub fn Cores.sort_indexed<K: Item, I: IndexItem>(
  self,
  edit keys: [K],
  edit indexes: [I],
  direction: Direction,
  ties: Ties = :any_order,
) {
  match self {
    :every_core => lanesort.sort_indexed(edit keys, edit indexes, direction, ties)
    :one_core => one_core.sort_indexed(edit keys, edit indexes, direction, ties)
  }
}

pub fn Cores.sort_first_indexed<K: Item, I: IndexItem>(
  self,
  edit keys: [K],
  edit indexes: [I],
  count: Size,
  direction: Direction,
  ties: Ties = :any_order,
) {
  match self {
    :every_core => lanesort.sort_first_indexed(edit keys, edit indexes, count, direction, ties)
    :one_core => one_core.sort_first_indexed(edit keys, edit indexes, count, direction, ties)
  }
}

pub fn Cores.sort_ranks_indexed<K: Item, I: IndexItem>(
  self,
  edit keys: [K],
  edit indexes: [I],
  from: Size,
  to: Size,
  direction: Direction,
  ties: Ties = :any_order,
) {
  match self {
    :every_core => lanesort.sort_ranks_indexed(edit keys, edit indexes, from, to, direction, ties)
    :one_core => one_core.sort_ranks_indexed(edit keys, edit indexes, from, to, direction, ties)
  }
}

pub fn Cores.sort_at<K: Item>(self, edit keys: [K], ranks: [Int], direction: Direction) {
  match self {
    :every_core => lanesort.sort_at(edit keys, ranks, direction)
    :one_core => one_core.sort_at(edit keys, ranks, direction)
  }
}

pub fn Cores.sort_at_indexed<K: Item, I: IndexItem>(
  self,
  edit keys: [K],
  edit indexes: [I],
  ranks: [Int],
  direction: Direction,
  ties: Ties = :any_order,
) {
  match self {
    :every_core => lanesort.sort_at_indexed(edit keys, edit indexes, ranks, direction, ties)
    :one_core => one_core.sort_at_indexed(edit keys, edit indexes, ranks, direction, ties)
  }
}
