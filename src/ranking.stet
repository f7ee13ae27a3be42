// Counts and adds up a group of amounts, and keeps the items with the largest.
import ./money { Gap }

pub data Ranked<T> { size: Gap, item: T }

pub type Ranking<T> {
  pub readonly count: Int = 0,
  pub readonly total: i128 = 0,
  limit: Size,

  // This grows to twice the limit before it's sorted and cut, so that adding stays cheap.
  kept: List<Ranked<T>> = [],

  // Once `kept` has been cut, an item has to be larger than this to get in.
  pub readonly floor: Int = -1,
}

pub fn Ranking.new<T>(limit: Size) -> Ranking<T> { Ranking { limit } }

// `make_item` is only called if the item may be among the largest.
pub fn Ranking.add(edit self, size: Gap, make_item: fn() -> T) {
  @add_totals(1, size)
  @offer(size, make_item)
}

// These two are the halves of `add`, for a caller that adds up many items at once.
pub fn Ranking.add_totals(edit self, count: Int, total: Int) {
  @count += count
  @total += total
}

pub fn Ranking.offer(edit self, size: Gap, make_item: fn() -> T) {
  if size > @floor { @keep(Ranked { size, item: make_item() }) }
}

// Adds a ranking of the items that come after these.
pub fn Ranking.merge(edit self, take later: Ranking<T>) {
  @count += later.count
  @total += later.total
  for ranked in take later.kept {
    if ranked.size > @floor { @keep(ranked) }
  }
}

// The largest first, and equal ones in the order that they were added.
pub fn Ranking.largest<T: Copy>(self) -> List<Ranked<T>> {
  var sorted = @kept.sorted_by(ranked => -ranked.size)
  sorted.truncate(@limit)
  sorted
}

fn Ranking.keep(edit self, take ranked: Ranked<T>) {
  @kept.push(ranked)
  if @kept.size > 2 * @limit {
    @kept.sort_by(each => -each.size)
    @floor = @kept[@limit].size
    @kept.truncate(@limit)
  }
}

type SmallSize = Int where 0 <= it <= 9

test "merged rankings agree with one plain sort" (parts: List<List<SmallSize>>, limit: SmallSize) {
  var whole = Ranking.new<Int>(limit), all = List<Ranked<Int>>()
  for sizes in parts {
    var part = Ranking.new<Int>(limit)
    for size in sizes {
      part.add(size, () => all.size)
      all.push(Ranked { size, item: all.size })
    }

    whole.merge(part)
  }

  expect whole.count == all.size and whole.total == all.sum(ranked => Int(ranked.size))
  expect whole.largest() == all.sorted_by(ranked => (-ranked.size, ranked.item)).first_items(limit)
}
