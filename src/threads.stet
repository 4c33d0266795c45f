// The routes for the thread under a note: objections, replies to them, and the restoring changes
// that would settle them by confining the note to its scene.
import error
import json { Json }
import server/http { Created, Reply, Request, Response, SignedIn }
import server/verbs { Verbs }
import ./access { Viewer }
import ./budgets
import ./confinement { restoring_level }
import ./cue_list { CueList, CueTag }
import ./level_list { LightLevel }
import ./notes
import ./paging { Wanted }
import ./proposals { Proposal }
import ./state { CueTable, database, Message, Note, Post }

pub fn add_routes(edit router: http.Router<Text>) {
  router.write("POST /shows/:show/notes/:note/thread", add_post)
  router.with(
    budgets.long_read,
    group => group.read("GET /shows/:show/notes/:note/thread", show_thread),
  )
}

data NewPost is Json { text: Message, reply_to: Text? }

type PostKind = objection | reply

data PostReply is Json {
  id: Text,
  kind: PostKind,
  reply_to: Text?,
  author: Text,
  posted_at: Moment,
  text: Text,
}

fn post_reply(id: Str, post: Post) -> PostReply {
  PostReply {
    id,
    kind: if post.reply_to is none { :objection } else { :reply },
    reply_to: post.reply_to,
    author: post.author,
    posted_at: post.posted_at,
    text: post.text,
  }
}

fn add_post(
  caller: SignedIn<Text>,
  request: Request,
  show: Str,
  note: Str,
  new: NewPost,
) -> Response {
  database.write(request, caller, (state, tx) => {
    viewer = access.writer_for(state, tx, show)
    _ = notes.find_open(state, viewer, note)
    if new.reply_to is some(parent) and not state.posts.has((show, note, parent)) {
      fail error.bad_request("This thread has no such post.", code: "unknown_post")
    }

    id = tx.new_id()
    post = Post { reply_to: new.reply_to, author: viewer.name, posted_at: tx.now, text: new.text }
    state.posts.insert((show, note, id), viewer.seal(post))
    Created(post_reply(id, post)).respond()
  })
}

data Restore is Json { cue: CueTag, levels: List<LightLevel> }
data ThreadReply is Json { restores: List<Restore>, posts: List<PostReply>, next: Text? }

// Posts come oldest first, so a reply always follows the post that it answers.
fn show_thread(
  caller: SignedIn<Text>,
  request: Request,
  show: Str,
  note: Str,
  wanted: Wanted,
) -> Response {
  database.read(request, state => {
    viewer = access.viewer_for(state, caller, show)
    found = notes.find(state, viewer, note)
    rows = state.posts.all().under((show, note))
    page = rows.page(
      wanted.from,
      wanted.limit,
      ((_, _, id), stored) => post_reply(id, viewer.open(stored)),
    )
    http.json_of(200, ThreadReply {
      restores: if found.status == :open { restores(state.cues, viewer, found) } else { [] },
      posts: page.items,
      next: page.next,
    })
  })
}

// Whether `shown` has the restores that applying the confined proposal would write, and no others.
spec fn shows_restores(shown: [Restore], list: CueList, proposal: Proposal) -> Bool {
  every restore in shown { list.tags.has(restore.cue) } and every at in 0..list.tags.size {
    every entry: LightLevel {
      (any restore in shown { restore.cue == list.tags[at] and restore.levels.has(entry) })
        == (restoring_level(proposal, list.cues, at, entry.light) == entry.level)
    }
  }
}

fn restores(rows: CueTable, viewer: Viewer, note: Note) -> List<Restore> {
  claim any list: CueList {
    any proposal: Proposal {
      list.is_stored_in(rows, viewer.show())
        and list.is_proposed_by(note, proposal)
        and shows_restores(result, list, proposal)
    }
  }

  list = cue_list.load(rows, viewer)
  proposal = list.proposal(note)
  levels = confinement.restores(proposal, list.cues)
  all = List.filled_by(levels.size, at => Restore {
    cue: list.tags[at],
    levels: level_list.from_levels(levels[at]),
  })

  shown = all.filter(it => not it.levels.is_empty())

  prove shows_restores(shown, list, proposal)
  shown
}
