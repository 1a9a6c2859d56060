// What members write about a return. A note may quote an identification number, so other modules
// can't print its text.
import server/store

const max_note_size = 500

pub type WrittenNote = Text where 1 <= it.size <= max_note_size

// The store can't save a seal, so the text is private instead.
pub type NoteText { written: WrittenNote }

pub NoteText is store.Row

pub fn NoteText.new(take written: WrittenNote) -> NoteText { NoteText { written } }

// This is the only way to read a note. package.stet says which module may call it.
pub fn NoteText.disclose(self) -> Text { @written }

pub type Kind = suspended | reply

pub data Note { kind: Kind, by: Text, at: Moment, text: NoteText }
