// What each radio said last. One that has fallen silent may well still be doing it.
import ./status { Status }

pub data Word { status: Status, heard_at: MonotonicTime }

pub shared port LastWords = Memory { note, recall }

pub type Memory { by_radio: Map<Text, Word> = Map() }

pub fn Memory.new() -> Memory { Memory {} }

fn Memory.note(edit self, radio: Str, take word: Word) { @by_radio[radio] = word }

fn Memory.recall(self, radio: Str) -> Word? { @by_radio.get(radio) }
