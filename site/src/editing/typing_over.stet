// After "Type over it", all that's entered belongs to the link, even if its every letter has gone.
import ../rules/links { Link }
import ./draft { Draft }
import ./selection { over }

pub fn begin(edit draft: Draft, link: Link) { draft.select(over(link)) }
