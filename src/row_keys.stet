// The keys of the stored rows. Every id is a Text, so these names are for the reader, and the
// compiler doesn't tell them apart. They're tuples so that the store can walk `under` their first
// parts.

pub type ShowId = Text
pub type MemberId = Text  // an account's id, and not its name
pub type SceneId = Text
pub type CueId = Text
pub type NoteId = Text
pub type PostId = Text
pub type EntryId = Text

// What a notice is about: a note's id, or else the id of an edit's entry in the history.
pub type SubjectId = Text

pub type MemberKey = (ShowId, MemberId)
pub type SceneKey = (ShowId, SceneId)
pub type CueKey = (ShowId, CueId)
pub type NoteKey = (ShowId, NoteId)
pub type EntryKey = (ShowId, EntryId)
pub type SubjectKey = (ShowId, SubjectId)

pub type PostKey = (ShowId, NoteId, PostId)
pub type ReceiptKey = (ShowId, MemberId, NoteId)
pub type NoticeKey = (ShowId, MemberId, SubjectId)
