// The line in the middle of the bracelet, which says what came of the latest tap, word or move.
pub var text = ""

pub fn say(news: Str) { @text = news }

pub fn clear() { @text = "" }
