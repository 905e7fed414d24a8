// Locks on single items. Each is the kernel's lock on one byte of the empty file SHOW/locks, so it
// goes when its process does, however that ends.
//
// A shared lock keeps an item where it is. An exclusive one lets its holder change the item, or
// what comes just before it. The show's rules don't depend on the items' locks, since the journal
// settles every race. They keep a change's neighbors still from when it's planned until it's saved.
import io
import sha256
import system
import ./items { Item, Slug }
import ./sharing
import ./shows { Change, Show }

pub data Neighbors { shared: List<Slug> = [], exclusive: List<Slug> = [] }

// Whether a change puts a story into the gap above this position, or takes one from either side of
// it.
spec fn touches_gap(order: [Item], change: Change, gap: Int) -> Bool {
  match change {
    :insert(_, _, place) | :unfloat(_, place) => shows.is_gap(order, gap, place)
    :move(slug, place) => shows.is_gap(order, gap, place) or is_beside(order, gap, slug)
    :drop(slugs) | :float(slugs) => any slug in slugs { is_beside(order, gap, slug) }
    :swap(_, other) => is_beside(order, gap, other)
    :retime(_, _) => false
  }
}

spec fn is_beside(order: [Item], gap: Int, slug: Slug) -> Bool {
  order.get(gap)?.slug == slug or order.get(gap - 1)?.slug == slug
}

// Whether it has both sides of each gap beside these stories, and nothing else in the order.
spec fn Neighbors.surrounds(self, order: [Item], slugs: [Slug]) -> Bool {
  every i, item in order {
    @exclusive.has(item.slug) == (any slug in slugs { is_beside(order, i, slug) })
      and @shared.has(item.slug) == any slug in slugs { is_beside(order, i + 1, slug) }
  }
}

// Whether a change takes this story off the floated list, if that's where it is.
spec fn takes_floated(change: Change, slug: Slug) -> Bool {
  match change {
    :insert(_, _, _) | :move(_, _) | :float(_) | :retime(_, _) => false
    :drop(slugs) => slugs.has(slug)
    :unfloat(returning, _) | :swap(returning, _) => returning == slug
  }
}

spec fn retimes(change: Change, slug: Slug) -> Bool {
  change is :retime(story, _) and story == slug
}

// Returns what a change has to lock. Fails with a Refusal if the story or the place isn't open.
pub fn touched_by(show: Show, change: Change) -> Neighbors {
  claim succeeds == show.is_open(change)

  // It locks both sides of each gap that it touches, or the story that it retimes, and no other
  // item.
  claim if succeeds {
    every i, item in show.items {
      result.exclusive.has(item.slug)
          == (touches_gap(show.items, change, i) or retimes(change, item.slug))
        and result.shared.has(item.slug) == touches_gap(show.items, change, i + 1)
    }
  }

  // It has sole use of each floated story that it takes or retimes, and leaves the others free.
  claim if succeeds {
    every story in show.floated {
      result.exclusive.has(story.slug)
          == (takes_floated(change, story.slug) or retimes(change, story.slug))
        and not result.shared.has(story.slug)
    }
  }

  // It never asks for a lock that would keep playout from what's on air or next.
  claim if succeeds and show.is_live() {
    every slug in result.exclusive {
      every i in 0..=show.aired.size { show.items.get(i)?.slug != slug }
    }
  }

  var touched = Neighbors {}
  match change {
    :insert(_, _, place) => touched.add_gap(show, show.open_gap(place))
    :move(slug, place) => {
      touched.add_story(show, show.open_position(slug))
      touched.add_gap(show, show.open_gap(place))
    }
    :unfloat(slug, place) => {
      touched.add_floated(show, show.floated_position(slug))
      touched.add_gap(show, show.open_gap(place))
    }
    :swap(slug, other) => {
      touched.add_floated(show, show.floated_position(slug))
      touched.add_story(show, show.open_position(other))
    }
    :retime(slug, _) => {
      show.check_open(change)
      touched.exclusive.push(slug)  // It stays where it is, so its neighbors are left free.
    }
    :drop(slugs) => for index, slug in slugs {
      invariant touched.surrounds(show.items, slugs[..index])
      invariant every story in show.floated {
        touched.exclusive.has(story.slug) == slugs[..index].has(story.slug)
          and not touched.shared.has(story.slug)
      }

      match show.open_location(slug) {
        :in_order(position) => touched.add_story(show, position)
        :floated(position) => touched.add_floated(show, position)
      }
    }
    :float(slugs) => for index, slug in slugs {
      invariant touched.surrounds(show.items, slugs[..index])
      invariant every story in show.floated {
        not touched.exclusive.has(story.slug) and not touched.shared.has(story.slug)
      }

      touched.add_story(show, show.open_position(slug))
    }
  }

  touched
}

fn Neighbors.add_story(edit self, show: Show, position: Int) {
  @add_gap(show, position)
  @add_gap(show, position + 1)
}

// The floated list has no places, so a story there has no neighbors.
fn Neighbors.add_floated(edit self, show: Show, position: Int) {
  @exclusive.push(show.floated[position].slug)
}

// The item above is only shared, so that a story can go right behind the one that playout has next.
fn Neighbors.add_gap(edit self, show: Show, gap: Int) {
  if gap > 0 { @shared.push(show.items[gap - 1].slug) }
  @exclusive.push(show.items[gap].slug)
}

// One holder's locks. Dropping it releases them all.
pub type Locks { file: io.File }

pub spec fn Locks.is_same(self, other: Locks) -> Bool { @file.handle == other.file.handle }

const file_name = "locks"

pub fn open(folder: io.Folder) -> Locks {
  sharing.make_file(folder, file_name)
  Locks { file: folder.open_to_write(file_name, create: false) }
}

// Locks each item, until it meets one that someone else holds, and returns that one. It never
// waits, so there are no deadlocks.
pub fn Locks.try_all(self, wanted: Neighbors) -> Slug? {
  // It only returns none once the kernel has given it every lock that was wanted.
  claim if succeeds and result is none {
    (every slug in wanted.shared { was_granted(self, slug, :shared) })
      and every slug in wanted.exclusive { was_granted(self, slug, :exclusive) }
  }

  claim if succeeds and result is some(slug) {
    last Locks.try_set(_, byte_for(slug), _) returned false
  }

  // A holder's later lock replaces its earlier one, so the stronger kind has to come last.
  claim before Disk.lock(_, _, _, mode) {
    mode is :exclusive or (mode is :shared and Disk.lock(_, _, _, :exclusive) never called)
  }

  for slug in wanted.shared {
    if not @try_set(byte_for(slug), :shared) { return slug }
  }

  for slug in wanted.exclusive {
    if not @try_set(byte_for(slug), :exclusive) { return slug }
  }

  none
}

spec fn was_granted(holder: Locks, slug: Slug, mode: system.Lock) -> Bool {
  Disk.lock(holder.file.handle, byte_for(slug), 1, mode) returned :done
}

pub data AlreadyPlaying {}

// Only one process can hold this byte, which is past those of the items.
const playout_byte = 1 << 61

// Playout holds this byte while it saves a take, a restart or a standby.
const taking_byte = playout_byte + 1

// Each of a show's standbys has a byte of its own, so that a new playout can't revive an old one.
// They're numbered from 1.
fn standby_byte(number: Int) -> Int { taking_byte + number }

pub fn is_playout_taking(folder: io.Folder) -> Bool { is_held(folder, taking_byte) }

// Whether the playout that began this standby is still running.
pub fn is_standby_held(folder: io.Folder, number: Int) -> Bool {
  is_held(folder, standby_byte(number))
}

fn is_held(folder: io.Folder, byte: Int) -> Bool {
  file = folder.open(file_name) catch io.Error { reason: :missing, .. } { return false }
  match Disk.is_locked(file.handle, byte, 1) {
    :locked => true
    :unlocked => false
    :failed(reason) => fail file.error(reason)
  }
}

pub type PlayoutLocks { locks: Locks, slugs: List<Slug> = [] }

pub fn open_for_playout(folder: io.Folder) -> PlayoutLocks {
  locks = open(folder)
  if not locks.try_set(playout_byte, :exclusive) { fail AlreadyPlaying {} }
  PlayoutLocks { locks }
}

// Producers only test this lock and never hold it, so it's always free.
pub fn PlayoutLocks.set_taking(self, is_taking: Bool) {
  _ = @locks.try_set(taking_byte, if is_taking { :exclusive } else { :unlock })
}

// This lock is always free too. It's kept until playout ends.
pub fn PlayoutLocks.hold_standby(self, number: Int) {
  _ = @locks.try_set(standby_byte(number), :exclusive)
}

// Moves the locks to the item on air and the next. Returns false if a producer still holds one of
// them, whose change is going to be refused.
pub fn PlayoutLocks.follow(edit self, show: Show) -> Bool {
  wanted = show.items[max(show.aired.size - 1, 0)..show.locked_count()].map(item => item.slug)
  var has_all = true
  for slug in wanted {
    if not @locks.try_set(byte_for(slug), :shared) { has_all = false }
  }

  for slug in @slugs {
    if not wanted.has(slug) { _ = @locks.try_set(byte_for(slug), :unlock) }
  }

  @slugs = wanted
  has_all
}

fn Locks.try_set(self, byte: Int, mode: system.Lock) -> Bool {
  match Disk.lock(@file.handle, byte, 1, mode) {
    :done => true
    :failed(:busy) => false
    :failed(reason) => fail @file.error(reason)
  }
}

// An item's byte comes from its slug, because its position changes while it's locked.
fn byte_for(slug: Slug) -> Int {
  Int((sha256.sha256(slug.bytes).be64(0) else panic("a digest has 32 bytes")) >> 3)
}
