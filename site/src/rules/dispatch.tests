import ./ramps { Ramp }
import ./trials { round_pit }

fn spiral(walls: Int) -> Roads {
  var built = Roads()
  for level in 0..walls {
    _ = built.open(Ramp.along(round_pit(), level, level * 10, 9))
  }

  built
}

fn chosen(posts: [Post], errands: [Errand], walls: Int = 3) -> Int? {
  choose(posts, errands, spiral(walls), round_pit())?.post.id
}

const upper = Post { id: 1, level: 0, sector: 0, share: 750 }
const lower = Post { id: 2, level: 2, sector: 0, share: 250 }

test "trucks on their way count as if they were loaded" {
  behind = Post { ..lower, due_kg: 100_000 }
  expect chosen([upper, behind], []) == 2
  expect chosen([upper, behind], [Errand { shovel: 2, tons: 200 }]) == 1
}

test "a shovel that's cut off gets no truck, however far behind it is" {
  behind = Post { ..lower, due_kg: 9_000_000 }
  expect chosen([upper, behind], [], walls: 2) == 1
  expect chosen([upper, behind], [], walls: 0) is none
  expect chosen([], []) is none
}

test "shovels stay within a load of their shares, however many trucks are on the way" (
  share: Share,
  fleet: u8,
) {
  var posts: List<Post> = [Post { ..upper, share }, Post { ..lower, share: whole - share }]
  var errands = List<Errand>()
  (roads, pit) = (spiral(3), round_pit())
  for trip in 0..60 {
    order = choose(posts, errands, roads, pit) else panic("a shovel has a share")
    errands.push(Errand { shovel: order.post.id, tons: if trip % 3 == 0 { 240 } else { 160 } })
    if errands.size > fleet % 40 {
      done = errands.remove(0)
      for edit post in posts { post.note_load(done.shovel, done.tons) }
    }

    all_tons = posts.sum(post => post.loaded_tons)
    expect (posts[0].loaded_tons * whole - all_tons * share).abs() <= 240 * whole
  }
}
