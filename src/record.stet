// `categories` goes from the outermost to the innermost, as in ["North", "Leeds"]. Records may have
// different numbers of them, or none.
pub data Record { id: Text, categories: List<Text> = [] }

// Returns the name of the record's category at this depth, or none if it isn't nested that deeply.
pub fn Record.name_at(self, depth: Size) -> Text? { @categories.get(depth) }
