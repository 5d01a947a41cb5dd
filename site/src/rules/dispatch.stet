// Which shovel an empty truck is sent to.
import ./compass { Sector }
import ./geology { Level }
import ./pit { Pit }
import ./roads { Roads, Route }

// Shares are in thousandths, so a share of some tons is that many kilograms for each ton.
pub const whole = 1000

pub type Share = Int where 0 <= it <= whole

// What the dispatcher knows about a shovel. `due_kg` is its share of each load that any shovel has
// dug since it was placed, so a shovel that's new or has been idle has nothing to catch up on.
// It begins a new `stint` each time that it's moved to another layer.
pub data Post {
  id: Int,
  level: Level,
  sector: Sector,
  share: Share = 0,
  due_kg: Int = 0,
  loaded_tons: Int = 0,
  stint: Int = 0,
}

// On another layer it starts level, by having been due just what it has loaded.
pub fn Post.moved_to(self, level: Level, sector: Sector) -> Post {
  if level == @level { return Post { ..self, sector } }
  Post { ..self, level, sector, share: 0, due_kg: @loaded_tons * whole, stint: @stint + 1 }
}

// Call this on every post, whenever any shovel loads a truck.
pub fn Post.note_load(edit self, loader: Int, tons: Size) {
  claim @due_kg == old @due_kg + tons * @share
  claim @loaded_tons == old @loaded_tons + (if loader == @id { tons } else { 0 })

  @due_kg += tons * @share
  if loader == @id { @loaded_tons += tons }
}

// A truck that's on its way to a shovel, and the tons that it can take.
pub data Errand { shovel: Int, tons: Size }

// How many kilograms short of its share a shovel will be, once the trucks on their way are loaded.
pub spec fn shortfall(post: Post, errands: [Errand]) -> Int {
  due = post.due_kg + post.share * errands.sum(errand => errand.tons)
  coming = errands.sum(errand => if errand.shovel == post.id { errand.tons } else { 0 })
  due - (post.loaded_tons + coming) * 1000
}

pub fn Post.behind_kg(self, errands: [Errand]) -> Int {
  claim result == shortfall(self, errands)

  var behind = @due_kg - @loaded_tons * whole
  for errand in errands {
    behind += errand.tons * @share
    if errand.shovel == @id { behind -= errand.tons * whole }
  }

  behind
}

pub data Order { post: Post, route: Route }

// Sends a truck to the shovel that's furthest behind its share, of those that it can get to and
// from.
pub fn choose(posts: [Post], errands: [Errand], roads: Roads, pit: Pit) -> Order? {
  // No truck is sent where it would be stuck.
  claim if result is some(order) { roads.allows(order.route, order.post.level) }

  // No truck is kept waiting while there's a shovel for it.
  claim (result is none) == every post in posts { post.share == 0 or not roads.serves(post.level) }

  claim if result is some(order) {
    posts.has(order.post) and order.post.share > 0 and every other in posts {
      if other.share > 0 and roads.serves(other.level) {
        shortfall(other, errands) <= shortfall(order.post, errands)
      }
    }
  }

  working = posts.filter(post => post.share > 0 and roads.serves(post.level))
  post = try working.max_by(post => post.behind_kg(errands))
  Order { post, route: try roads.route(pit, post.level, post.sector) }
}
