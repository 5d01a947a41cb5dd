// The shovels that are out, and where each is posted.
import ../rules/compass { Sector }
import ../rules/dispatch { Post, Share }
import ../rules/earthworks
import ../rules/geology { Level }
import ../rules/pit { Pit }

pub const most_shovels = 14

pub type Roster { pub readonly posts: List<Post> = [], next_id: Int = 1 }
  // No two shovels have the same id, so a truck or a load is never counted for the wrong one.
  claim every later in 0..@posts.size {
    every earlier in 0..later { @posts[earlier].id < @posts[later].id }
  }
  claim every post in @posts { post.id < @next_id }

pub fn Roster.new() -> Roster { Roster {} }

pub fn Roster.post(self, id: Int) -> Post? { @posts.first_where(post => post.id == id) }

// Returns false if every shovel is already out.
pub fn Roster.place(edit self, level: Level, sector: Sector) -> Bool {
  if @posts.size >= most_shovels { return false }
  @posts.push(Post { id: @next_id, level, sector })
  @next_id += 1
  true
}

pub fn Roster.remove(edit self, id: Int) { @posts.retain(post => post.id != id) }

// Returns the shovel's new post, or none if it has been taken away.
pub fn Roster.move(edit self, id: Int, level: Level, sector: Sector) -> Post? {
  claim result == @post(id) and @has_only_moved(old self, id, level, sector)

  at = try @posts.find_where(post => post.id == id)
  @posts[at] = @posts[at].moved_to(level, sector)
  @posts[at]
}

// Nothing has changed since `before` but this shovel's place. On another layer it's also neither
// ahead nor behind, and in a new stint.
pub spec fn Roster.has_only_moved(
  self,
  before: Roster,
  id: Int,
  level: Level,
  sector: Sector,
) -> Bool {
  @differs_only_in_posts(before)
    and @posts.size == before.posts.size
    and every at, was in before.posts {
      post = @posts[at]
      if was.id != id {
        post == was
      } else if was.level == level {
        post == Post { ..was, sector }
      } else {
        (post.id, post.level, post.sector, post.loaded_tons) == (id, level, sector, was.loaded_tons)
          and post.due_kg == post.loaded_tons * 1000
          and post.stint > was.stint
      }
    }
}

// No shovel has come or gone since `before`, or lost its Loaded tons.
pub spec fn Roster.has_lost_nothing(self, before: Roster) -> Bool {
  @posts.size == before.posts.size and every at, was in before.posts {
    @posts[at].id == was.id and @posts[at].loaded_tons == was.loaded_tons
  }
}

pub spec fn Roster.differs_only_in_posts(self, before: Roster) -> Bool {
  identical(self, Roster { ..before, posts: @posts })
}

// Gives each shovel its share, and sends it on round its wall to where there's rock to dig.
pub fn Roster.replan(edit self, shares: [Share], pit: Pit) {
  for at in 0..@posts.size {
    edit post = @posts[at]
    post.share = shares[at]
    post.sector = earthworks.next_face(pit, post.level, post.sector)
  }
}

// A shovel has loaded these tons, and has dug its way on to `sector`.
pub fn Roster.note_load(edit self, loader: Int, sector: Sector, tons: Size) {
  claim @posts.size == old @posts.size and every at, before in old @posts {
    @posts[at].loaded_tons == before.loaded_tons + (if before.id == loader { tons } else { 0 })
      and @posts[at].due_kg == before.due_kg + tons * before.share
  }

  for edit post in @posts {
    post.note_load(loader, tons)
    if post.id == loader { post.sector = sector }
  }
}
