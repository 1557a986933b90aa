# Heard Aloud

A blog post editor that shows what someone using a screen reader would get, and repairs fake
headings, hand-made lists, vague links and undescribed pictures. It runs in the browser, with no server.
It's written in Stet, whose pages are experimental, and it has only been tried in Chromium.

## Using it

- **Write or paste** a post, or use **Open** for your blog's HTML. It starts with a sample.
- **The strip under the cursor** shows roughly what would be announced there.
- **The notes in the margin** offer a real heading, list or quotation, or better words for a link.
  **Repair all** takes every offer but the links, and lists whose markers are unclear, which you choose.
  Each step can be undone.
- **A picture with no description** gets a note too, which Repair all leaves. Choose **Describe it** or
  **It's decoration**. The toolbar's **Describe picture** does the same for any picture that's selected.
- **What a listener gets** has the whole post as it's heard, and its headings and links alone.
  **Listen** reads it in the browser's voice.
- **Export** gives you the HTML, either **As it came**, with only your changes, or **Clean**.
- The question mark lists the keyboard shortcuts.

```sh
stet run --watch    # serves the page
stet prove && stet test
stet release        # writes the site to site/dist
```

## The rules that it keeps

The proofs are about the post as the editor shows it, which can be less than your HTML has. **It doesn't show
a form's buttons and boxes.** Clean loses those, and so does any piece that you repair or change. REVIEWS.md has
examples.

| Rule | Proved, for every post | Only tested |
|-|-|-|
| Structural repairs never change the wording or a link's destination. | Each line keeps every character, reading, link and picture, in order, with their languages and attributes, and its "more" marks. It can lose only a typed marker at its start, such as `- `, `> ` or `3. `. The item then has the number that was typed, and no link goes with the marker. A marker is never code, a word with a reading, a sign that touches a digit, or a ">" before one. No caption is changed. | Telling a marker from "-v" or "2.x". Where a "more" mark ends up in a line that loses its marker. Which characters beyond ASCII are spaces and bullets. **Finding the marks of a `<q>` and the reading of a `<ruby>`, and writing that reading back.** |
| Taking an offer makes what was offered. | Each written line that the offer covers becomes the heading, item or quotation that it names, and no other line changes. Every repair that's found has an offer. | Which lines get which offer, and that the buttons take the right one. |
| Repair all never drops a marker from a list that it skips. | A list's offer is skipped just if every marker that was found in it is a "—", or a hyphen or number with no space after it. No line of it changes, and every other line gets its repair. | The note, and when the button is shown. |
| The toolbar's formatting never changes the wording or a destination. | Choosing a heading or another kind of line, indenting, and bold, italic and underline keep every character, link, picture and anchor. Choosing a heading makes one of each selected line, and changes no other. | That it gets the level that was chosen. Text size, and the link dialog. |
| Repaired headings never skip a level. | Each heading's level is 2 to 6, and at most one deeper than the heading before it, the last that was found in a table, or the title. The Clean export uses those levels. | That "As it came", the editor and the transcript use them, that bigger lines come out above smaller ones, and finding a table's headings. **A heading in a table, or after an item's words, isn't mended, so it can still skip.** |
| Links with identical text and different destinations are always flagged. | If the page finds two such links, in the text or in a table, both get a note. No link is said to have a twin unless another sounds the same. Within a line, every link is found, and two that touch are kept apart. | Telling one `<a>` from the next, following a link past a line break or a paragraph's end, the spaces round a picture's description, and so **that each export has the links that were found.** Finding a table's links, and drawing the flags. That case, punctuation and how accents are encoded make no difference. |
| A bold phrase inside a sentence is never made a heading. **But "Last summer" in bold above "I went to Mull." can't be told from a real heading,** and is offered as one. | No repair splits a line, or makes a heading of one that mixes bold and plain words, or of one that's found to be in the middle of a sentence. | Which characters make up words. |
| A sentence is followed across a line break. | Just the plain cases. A line counts as mid-sentence if the ordinary prose above it stops on an unlinked word, or on one of the commas or semicolons that are listed below. So do two lines of prose if the second starts with a small letter or a stop. A caption never runs on into the line below, and a line that plainly stands alone doesn't count as mid-sentence. | A sentence that runs on at a dash, a sign, a link, an abbreviation, a word such as "and" or another bold line. It all goes by punctuation and capitals, so it can be wrong. |
| The Clean export has the whole post. | The HTML shows each written line once, in order, and nothing else. Each has every character, picture and destination, is the kind of line that it was, and has its heading level, or its item's number, numerals and direction. Outside what's sealed, no link, heading, list or quotation is left open. The download ends with the same HTML. | Closing what's left open inside something sealed. A "more" mark on its own line, readings, where one link ends and the next begins, styles, anchors, how deeply lists nest, the title, and that a real HTML parser agrees. |
| "As it came" changes only what you changed. | Just two of its parts. Once the page has chosen which stretches of your HTML to replace, all the rest is in the export, character for character. Lines that are written anew show every character, picture and destination, as in Clean. | **Choosing what to replace,** and so the rule as a whole, even for a post that you haven't edited. The attributes that are kept, captions, columns, and WordPress's pairs. Each export is also checked to open with the same words, destinations and levels as Clean, unless everything had to be written anew. |
| Opening or pasting HTML keeps its words and destinations. | Once the HTML is cut into tags and text, every character but the spaces is kept, and everything sealed, in order, with the destination of the link that it's in. Only a heading gains anything, and that's a list's label, from an `<li>` that starts with a heading. | Cutting it up, which includes leaving out what's hidden, lifting out readings and sealing a link with no words, and so that **every link which could be followed is exported.** That a label goes to its own item's heading. The spaces between words, **where loose text is parted,** the title, plain text, and putting a paste into the post. |
| Opening or pasting keeps heading levels and item numbers too. | Only for one tag at a time. `<h1>` to `<h6>` are read as those six sizes of heading. A list counts from its start. An item has its own value or the next number, in its own or its list's numerals. | That this adds up over a whole post. Reading the numbers and numerals in a tag, where a reversed list starts, and spelling a label. |
| A link only moves within its sentence. | Moving it changes no word, language or other link, takes its attributes along, loses or adds no destination, and stays in the sentence that was found. One with a line break moves within one of its lines, and leaves the others. | Finding where sentences end, which links are vague, and which words to propose. |
| Every proposal gives the link a telling word that it didn't have. | Of the telling words that are found in each proposal, at least one isn't among those found in the link. | Finding the telling words, and that anything is proposed at all. |
| Describing a picture, or calling it decoration, changes only its `alt` and that role. | Nothing in the post changes but that picture. Once its tag is cut into attributes, every other one is kept as it was written, in order. A role goes only if the picture is described and has one that's found to silence it, and none is added. | Cutting the tag up, the spaces between its attributes, and so that a browser finds the same ones. That the buttons take the right picture, and that **"As it came" changes only the tag.** |
| A browser reads back the description that was saved. | The `alt` is written so that it decodes to just that description, whatever quotation marks or brackets it has. A saved description is never empty. | That what's saved is what you typed, trimmed and squeezed. That the tag gets into each export, and reading it back, which the tests do with Stet's HTML tokenizer. Forty awkward exports were also read back once in Chromium. |
| No picture that needs a description is missed. | Each that's found to need one has its own note, or its link's. No other picture gets a note of its own, and decoration never does. **Pictures in a table, a player or a sealed link aren't looked at.** | Telling which pictures need one, which are decoration, and which links are only a picture. Drawing the notes, and that decoration is silent. |

The export's proof is about its bytes, as they're read by a small model of a browser in
formats/shown.stet. The model takes each picture, table or other label as a sealed whole, and likewise a
reading, and the attributes that a tag keeps from your HTML. It doesn't apply CSS or squeeze runs of spaces. It compares text in its escaped form, which a browser undoes for every
character but NUL.

Every proof is about calls that return, and none rules out a panic. Gathering the lines into lists
and quotations is also proved to end, and packing a post for saving to lose nothing.

That the right repairs are offered at all is only tested, as are the announcements, typing, pasting, Undo,
"Type over it", that a "more" mark changes no offer, storing the packed post, and updating one that was saved earlier.
Each claim is beside its code. Input methods are tested as a function, and
were tried with simulated input in Chromium, but not on a real phone. The voice is tested with a fake
one. Nobody has compared the announcements with a real screen reader.

## Your own HTML, with only your changes

"As it came" is offered for a post that was opened from HTML, and not for plain text, the sample, or
one that was saved before this was added. It outlasts a reload and follows Undo. Copy code and
Download give just the text that it shows. "Copy formatted text" is always Clean.

- **A piece** is a paragraph, heading, caption, sealed thing on its own, or whole list or quotation. One
  that's as it was opened comes back character for character, and so does all that's between pieces.
  That goes by what the editor shows, so a piece that's typed again counts. So does an element or a
  figure that's only been moved, unless that changes the language or alignment round it.
- **A changed piece** is written in its old place as Clean would write it. Lines, lists and quotations
  keep their class, lang, dir and alignment, words their lang, and links all their attributes. Quotation
  marks aren't escaped. **It loses whatever else Clean drops,** such as colors, an `<abbr>`, and the
  comments, scripts and hidden text inside it. Export lists these pieces.
- **A new piece** goes after the one above it, in the same wrapper, but outside any figure. It has no
  class, lang or dir of its own, unless it's half of a line that was split. A deleted piece takes its
  anchors and leaves its wrappers, except a figure or a link that's left empty. A figure that still has
  a script or hidden text isn't empty.
- **In a WordPress post,** a paragraph, heading, list or quotation that's new, or of a new kind, gets its
  own pair of comments. One that's deleted, merged or of a new kind loses its old pair. Bullets and
  numbers are different kinds. A changed list or quotation loses the pairs inside it.
  **None of this was tried in WordPress,** which may ask to recover a block that was written anew.
- **A repair leaves words in their own column,** which is an element of class `wp-block-column`. A list or
  quotation that runs across columns is one in the editor and in Clean, and one for each column here. **No other
  wrapper holds its words,** so typed items in two plain `<div>`s become one list in the first. An item that you
  add just above a real list joins it, in that list's column.
- **A caption** is announced as one, is never offered a repair, and never puts the line below it in doubt.
  Enter after a picture starts the new line below its caption. Lines that get between the two some other
  way stay in the figure, so that the words keep their order. **A figure inside a list or a quotation is
  part of that piece,** so it's lost if that changes, and a caption in an item is just more of its words.
- **Levels are still closed up,** so a heading whose level changes is written anew. One that follows an
  item's own words is read as more of them, so it's left as it came. The title's `<h1>` stays where it
  came, and goes if the title is emptied. A post that came without one gets none.
- **Loose HTML is the limit to "character for character".** Where a tag left open would give a reader
  other words or links than the editor shows, as much is written anew as it takes. That can be pieces
  which you didn't touch, even with no edit at all. At worst it's every piece, with nothing from between
  them. A `</a>`, `<br><br>` or `<p></p>` is added where that's enough.
- Each export is read back to find those cases, by this page's own reader and not by a browser. It
  misses a few, such as a link left open just before a table, or round a `<pre>` that has a link too.
- Typing goes on in a phrase's language inside it, and to the end of its last word. A link that's pasted
  from another page keeps its attributes, except its style and its handlers.
- **Loose text** is outside every paragraph, div or other block, as in a post from WordPress's classic editor.
  When it's opened, a blank line parts its paragraphs and a newline its lines, whatever tags the rest has. It
  keeps its spaces, and a newline beside a `<br>` is the same break. **So loose text that was wrapped by hand is
  parted too.** None of this is so for a paste, or for a whole page, which starts with a doctype, `<html>`,
  `<head>` or `<body>`.
- Newlines inside a block, such as a quotation, only count if the post has hardly any `<p>`, `<div>` or `<br>`
  tags. If it gains many here, opening the export again takes them for spaces.

## Describing pictures

This is for each `<img>` that shows as a label of its own. **Other pictures are left alone,** such as an
`<svg>`, or one in a table, a player or a sealed link. No picture is ever loaded.

- **A picture gets a note** if its description is empty or a file name. A file name has no spaces, and
  either ends in .jpg, .jpeg, .png, .gif or .webp, or is IMG, DSC or PXL followed only by digits, "_" and
  "-", in any case. These notes count as left to mend.
- **A flagged link that's only a picture** offers "Describe it" in place of "Type over it", and the picture
  gets no second note. Any better words in its sentence are still proposed. If the picture is decoration,
  the link has no words, so it stays flagged, and still offers "Describe it".
- **A description** is the `alt`, or with none, the `aria-label` or the `title`. Those two are never changed,
  though a real screen reader may go on reading them.
- **The dialog** has the file's name, and the caption of the innermost figure that has one. For a picture that
  was pasted, that's the caption just below it. A click on a picture selects it. The toolbar takes the first
  picture in the selection, or one that the cursor touches.
- **Saving a description** sets the `alt`, with spaces trimmed and squeezed, and removes the role
  "presentation" or "none". A blank one is refused. A no-break space stays if it's alone between two words.
- **Decoration** has `alt=""`. It's silent, and gets no note of its own, though you can still describe it. A link,
  item, heading or the like that holds it is still announced, and on a line of its own the strip says "blank".
  WordPress gives an empty `alt` to every picture that was forgotten, so one that's opened or pasted is
  decoration only if it also has the role "presentation" or "none". No role is added here, so
  **reopening an export asks again.** If it's all there is in a link with an aria-label, that seals it instead.
- Each choice is one step of Undo, outlasts a reload, and is in both exports. It changes only the `alt`
  and that role. In "As it came" only the picture's tag changes, unless its piece has changed some other
  way too, and Export doesn't list that piece as written anew.

## Links, quotation marks and readings

- **A link is one `<a>`.** It's still one with a line break in it, and two that touch are two, even with one
  destination. Both exports write them so. An `<a>` that's only a space joins the link that it touches, if they
  share a destination. The link dialog makes one link of what's selected, unless its links' attributes differ.
- **A link round several paragraphs** is one in each, as Clean writes it. It's also compared by all its words
  together, as "As it came" has it, and that note goes on its first paragraph.
- A picture's description is apart from whatever it touches. An `<svg>` that's `aria-hidden` has none.
- **A pair can still be missed where a browser names a link by other words than it shows.** That's one with both
  words and an aria-label, one whose `<img>` has an alt but is hidden from a listener, one that crossed tags cut in
  two, and one round several paragraphs of which some were written anew.
- **A `<q>`'s marks are letters,** which you can see and edit, and which take no offer from their line. They're the
  ones that Chromium draws for the `lang` round it, or else “ ” and ‘ ’. Clean and a changed piece write them as
  characters, **so your blog's own language or theme no longer chooses them.** A `<q>` that's left open is closed
  after its last words. One that's round several pieces has both its ends written anew if either is.
- **A `<ruby>`'s reading** is drawn above its word and is in both exports, but isn't heard. It's plain text, and
  can't be edited here. It goes with the word's first letter, so deleting that deletes it. A second reading is added
  to the first, and `<rp>` is dropped. A link that's moved or made here takes in the whole word. **A reading that
  has a link or a picture in it, or no word under it, is still run into the line.**
- **A post that was saved before these rules** is read afresh from its HTML, and gets its paragraphs, links, marks
  and readings back. A line whose words, links or look you had changed stays as it was, and so does anything pasted
  from elsewhere.

## Where the brief was silent

- A typed bullet or number is formatting, and quotation marks are wording, so those stay.
- The title is level 1. Levels are worked out from how prominent the headings are, so real headings
  that skip are closed up too, and repairing one heading can change the level of those after it.
- A doubtful line isn't offered as a heading, such as one after a paragraph that has no full stop or
  stops on "Mr.", or one that stops on "and". Nor are the lines beside it that are bold and the same
  size, as they may be one phrase that was wrapped, or a line with eight of those on one side. The
  toolbar can make any whole line a heading.
- A bold line is still offered if its sentence goes on with a capital or "[", if it follows an initial
  ("from J."), a picture's own line or a line that looks like a title, or if it's large and follows a colon.
- Wherever a sentence is followed, "，", "、" and "،" count as "," does, "；" and "؛" as ";", and "：" as ":". A
  sentence ends at ".", "!", "?", "。", "！", "？", "।" or "؟". **No other script's marks are known.**
- A line that starts with a dash and begins no list may be the rest of a sentence, so the line above
  it is doubtful. One such as "- a tin", with a hyphen and no full stop, is taken for an item.
- A numbered line that's dressed as a heading, such as a bold "2. Food", is a title. It ends the list
  above it, keeps its number as wording, and gets the offer that it would with no list beside it.
  For a doubtful line, or the post's last, that's none.
- But it stays an item if it's counted among steps: the item just above has the number before, or
  the item just below has the number after. Blank lines between them don't matter, and nor do
  bullets, unless the other step is dressed as a heading too. **So a title "3. Cooling" straight
  after step 2 is still taken for a step.**
- Typed dashes straight after a step belong to it, the last step included, unless they go back out to
  line up with an item that the step is nested in. **So a separate list that follows the steps, with
  no line of prose or heading between, can't be told apart,** and is nested too.
- Repair all skips a list if every typed marker in it is a "—", or is a hyphen or number with no space
  after it. Its note says so, and still works. **"- 5 °C" can't be told from "- 2 eggs", so it's taken.**
- An offer can be turned down, but a link's flag stays until it's mended. Destinations are compared
  exactly as they're written. The words that count as vague are English.
- A telling word is one that isn't vague, whatever its case or the punctuation round it. A linked
  picture has those of its description, a bare address has none, and a plural is another word. If the
  sentence has none to add, the note says so, and offers to type over the link.
- **After "Type over it",** all that you type, compose or paste within the line belongs to the link, with its
  destination and attributes, even if you've deleted its every letter. That ends when you move the cursor, start a
  new line or delete outside the link. If it has nothing but spaces then, it goes. Of several lines that are pasted,
  the first is in the link. A pasted link takes its destination too, unless it's sealed.
- Blank lines are spacing. They aren't exported, and don't end a list.
- Pictures, tables, code and embedded media show as labels, and are exported just as they came, but
  for a picture that's described, so the export isn't a sanitizer. A link or comment that's left open inside one is closed at its end.
  Clean drops colors, fonts, alignment, classes, languages, wrappers, other comments, scripts, hidden text
  and a worded link's other attributes. A list or heading inside a quotation comes out of it.
- `<!--more-->` and a link with no words, such as an icon, are labels too. The mark is silent, and changes
  no offer. The link is named by its aria-label, and flagged if it has none. A formula or a player
  stays in its line, and so does an image map. A link round a picture is only sealed if it has an
  aria-label and the picture has no description. A line with any label but the mark isn't offered as
  a heading, and an `<h1>` that holds one isn't the title.
- Loose HTML is read much as a browser reads it. A link lasts until its `</a>` or the next `<a>`, any
  heading's end tag ends a heading, and a table or the like that's never closed gets its end tag.
- A list keeps its letters or Roman numerals, and a countdown, reversed or typed, is one list. A new item
  follows its list. A countdown that ends at 1 grows and shrinks at the top, and any other keeps its start.
  Labels come from `type`, or from `list-style-type` in a style attribute or a class, but not from the
  blog's theme. Typed numbers are always digits. A post saved before labels were kept has to be opened
  again to get its letters back.
- A numbered item that starts with a heading becomes a heading that begins with its label, and its other
  words become paragraphs. **One that starts with a quotation or a sublist loses its number,** or passes
  it to its next words. A bulleted item that starts with a heading passes on its bullet too.
- Words after an item's nested list become a paragraph. Below an edit, only items that were counting on
  are renumbered.
- An anchor lasts until its whole line is deleted along with a line break. One on the title, on a blank
  line or at the very end moves to the next written line, or else the last. A pasted copy doesn't repeat it.
- A paste keeps a line break at either end of plain text, where it acts as Enter does, or of lines that were
  copied here. Those keep their headings' ranks.
- The link dialog takes "example.com" for a site. It keeps an address as typed if the part before any "/",
  "?" or "#" ends in .html, .htm, .php, .pdf, .jpg, .jpeg, .png or .gif, in any case. **So "notes.txt" is
  still taken for a site,** and has to be typed as "./notes.txt".
- A double click on a note's button acts once. Typing in the title and in the body are separate steps.
- One post is kept, with its HTML, in this browser, and every tab shows it. Undo doesn't outlast a reload.

## The code

In site/src/, rules/ has the post and all that's inferred from it, editing/ has what keys and buttons
do to a draft, formats/ reads and writes HTML and the saved post, original/ puts the changes back into
the author's own HTML, and page/ has the state and views.

It uses Stet's look, icons, dialog, toasts, tabs, menus, tooltips, shortcuts, uploads, code_view,
tree_view and undo. The editable text is drawn by hand, since this copy of Stet has no
extra/rich_editor. These parts were left:

- **data_table,** since the links are a short list whose order is the post's.
- **diff_view,** since a repair changes no words, and the strip shows what it does change.
- **panes,** since they fill a fixed box, and here the post scrolls with the page.
