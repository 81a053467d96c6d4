// Shares a long list of planes among the cores. Each job gets one share, and the position of its
// first plane. A short list is a single share, which is done on the spot.
import parallel
import ./bits { Plane, plane_bits }

// Fewer planes than this aren't worth a core. It's a whole number of blocks of 512 planes.
const planes_per_share = 4 * plane_bits

// Adds up what the job returns for each share.
pub inline fn sum(planes: [Plane], job: pure fn(Size, [Plane]) -> Int) -> Int {
  if planes.size <= planes_per_share { return job(0, planes) }
  bounds = bounds_for(planes.size)
  parallel
    .filled_by(bounds.size - 1, at => job(bounds[at], planes[bounds[at]..bounds[at + 1]]))
    .sum()
}

// Lets the job change each share. If there are several, `join` makes one result of theirs.
pub inline fn change<T: Owned>(
  edit planes: [Plane],
  job: pure fn(Size, edit [Plane]) -> T,
  join: fn(List<T>) -> T,
) -> T {
  if planes.size <= planes_per_share { return job(0, edit planes) }
  bounds = bounds_for(planes.size)
  join(parallel.map_parts(edit planes, bounds, (at, edit share) => job(bounds[at], edit share)))
}

// Returns where each share begins, and then where the last one ends.
fn bounds_for(plane_count: Size) -> List<Int> {
  share_count = plane_count.ceil_div(planes_per_share)
  List.filled_by(share_count + 1, at => min(at * planes_per_share, plane_count))
}

test "each plane is in just one share, which knows where it starts" {
  count = each(0, 1, planes_per_share, planes_per_share + 1, 3 * planes_per_share)
  var planes = List.filled(count, bits.empty_plane)
  visited = change(
    edit planes,
    (start, edit share) => {
      for at in 0..share.size { share[at][0] += u64(start + at) }
      List.filled_by(share.size, at => start + at)
    },
    lists => lists.flatten(),
  )

  expect visited == List.filled_by(count, at => at)
  expect planes.map(plane => Int(plane[0])) == visited
  expect sum(planes, (start, share) => share.count(plane => Int(plane[0]) >= start)) == count
}
