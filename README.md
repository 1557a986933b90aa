# Heard Aloud

Heard Aloud is an editor for bloggers. It shows what someone using a screen reader would get from a post. A bold line
may look like a heading, and typed dashes like a list, but a listener hears neither. The page finds such places and
offers the real thing. It also points out vague links and pictures with no description.

Its main job takes three steps. **Open** your blog's HTML, take the notes in the margin, and **Export** the HTML back to
your blog. It runs in the browser, with no server, and uploads nothing. Read the [known limits](#known-limits) before
you publish, since some of them can lose content.

## An example

Run this in the project's folder, and go to the address that it prints. The page starts with a sample post.

```sh
stet run
```

Press **Open**, paste this into the box, and press **Open this post**.

```html
<p>We spent a week on Mull.</p>
<p><b>What to pack</b></p>
<p>- A tent<br>- A stove</p>
<p class="tip">The ferry timetable is <a href="/ferry">here</a>.</p>
```

Three notes appear in the margin.

```text
It’s bold, but sounds plain.
2 typed items, but no list is heard.
“here” could lead anywhere. Link these words instead:
```

Press **Repair all**, which makes the heading and the list. Then press **ferry timetable** in the last note, which moves
the link to those words. The page says "Nothing left to mend". Press **Export** and then **Copy code**, and you have
this to paste into your blog.

```html
<p>We spent a week on Mull.</p>
<h2>What to pack</h2>
<ul>
  <li>A tent</li>
  <li>A stove</li>
</ul>
<p class="tip">The <a href="/ferry">ferry timetable</a> is here.</p>
```

That export is **As it came**, which is your own HTML with only your changes. The other, **Clean**, writes the whole
post afresh, so it wouldn't have the class.

You can also write or paste straight into the page, and undo each change. The strip under the cursor shows roughly what
would be announced there. **What a listener gets** has a transcript of the whole post, and its headings and links alone,
and **Listen** reads it in the browser's voice. The question mark lists the keyboard shortcuts.

## Words used below

- A **line** is a paragraph, heading or item, or the part of one that's between line breaks.
- A **marker** is a bullet, number or ">" that was typed at the start of a line. A **step** is a numbered item.
- An **offer** is a note that would make a heading, list or quotation. Taking it is a **repair**.
- A **flag** is a note on a link. The link is vague, or it has a **twin**, which sounds the same but leads elsewhere. A
  **proposal** is some better words for it, from its own sentence.
- Something is **sealed** if the page carries its HTML whole, and you can't edit inside it. The editor shows a **label**
  in its place, such as "Table". Pictures, tables, code, formulas, players and links with no words are sealed. So is the
  **more mark**, `<!--more-->`.
- A **piece** is a paragraph, heading, caption, sealed thing on its own, or whole list or quotation in the HTML that you
  opened. "As it came" either copies a piece, or **writes it anew** as Clean would.
- A **wrapper** is an element round pieces, such as a `<div>`. **Loose text** is outside every paragraph, div or other
  block, as in a post from WordPress's classic editor.
- An **anchor** is a name that a link such as "#method" leads to.
- A **reading** is the small text that a `<ruby>` puts above a word.
- **Decoration** is a picture that a listener is meant to hear nothing of.

## What's proved, and what's only tested

Stet's compiler proves these rules for every post. They're about the post as the editor shows it, which can be less than
your HTML has. Each is about calls that return, and none rules out a panic.

**A repair never changes the wording or a link's destination.** Each line keeps every character, reading, link, picture
and more mark, in order, with their languages and attributes. It can lose only its marker. The item then has the number
that was typed, and no link goes with the marker. A marker is never code, a word with a reading, a sign that touches a
digit, or a ">" before one. No caption is changed. Tests alone cover telling a marker from "-v" or "2.x", where a more
mark ends up when a marker goes, and which characters beyond ASCII are spaces and bullets. They also cover finding a
`<q>`'s marks and a `<ruby>`'s reading, and writing that reading back.

**Taking an offer makes what was offered.** Each written line that it covers becomes the heading, item or quotation that
it names, and no other line changes. Every repair that's found has an offer. Which lines get which offer is only tested.

**Repair all never drops a marker from a list that it skips.** It skips a list just if every marker found in it is a
"—", or a hyphen or number with no space after it. No line of that list changes, and every other line gets its repair.

**The toolbar never changes the wording or a destination.** Choosing a kind of line, indenting, bold, italic and
underline keep every character, link, picture and anchor. Choosing a heading makes one of each selected line, and
changes no other. The level that it gets, text size and the link dialog are only tested.

**Repaired headings never skip a level.** Each heading's level is 2 to 6. It's at most one deeper than the heading
before it, which may be the title or the last that was found in a table. Clean uses those levels. It's only tested that
"As it came", the editor and the transcript do, that bigger lines come out above smaller ones, and that a table's
headings are found.

**Links with identical text and different destinations are always flagged,** if the page finds them, in the text or in a
table. No link is said to have a twin unless another sounds the same. Within a line every link is found, and two that
touch are kept apart. Outside what's sealed, a link's text is just its letters and its pictures' descriptions, in order,
with a space at each line break and wherever a description would touch what's beside it. Tests alone cover telling one
`<a>` from the next, which lines and paragraphs a link runs on into, and finding a table's links, and so that each
export has the links that were found. They also cover that case, punctuation and how accents are encoded make no
difference.

**A link only moves within the sentence that was found for it.** Moving it takes its attributes along, changes no word,
language or other link, and loses or adds no destination. One with a line break moves within one of its lines, and
leaves the others. Each proposal has a telling word, one that isn't vague, which wasn't found in the link. Finding
sentences' ends, vague links and telling words is only tested, as is which words are proposed, if any.

**A bold phrase inside a sentence is never made a heading.** No repair splits a line, or makes a heading of one that
mixes bold and plain words, or of one that's found to be in mid-sentence. Finding that is proved for the plain cases. A
line is in mid-sentence if the ordinary prose above it stops on an unlinked word, a comma or a semicolon. So are two
lines of prose if the second starts with a small letter or a stop. A line that plainly stands alone isn't, and a caption
never runs on into the line below. Tests alone cover which characters make up words, and a sentence that runs on at a
dash, a sign, a link, an abbreviation, a word such as "and" or another bold line.

**Clean has the whole post.** It shows each written line once, in order, and nothing else. Each has every character,
picture and destination, is the kind of line that it was, and has its heading level, or its item's number, numerals and
direction. Outside what's sealed, no link, heading, list or quotation is left open. The download ends with the same
HTML. This is proved of the bytes, as a small model of a browser reads them. The model doesn't look inside readings,
kept attributes or what's sealed, apply CSS or squeeze spaces. It compares text in its escaped form, which a browser
undoes for every character but NUL. Tests alone cover that a real HTML parser agrees, closing what's left open inside
something sealed, a more mark on its own line, readings, where one link ends and the next begins, styles, anchors, how
deeply lists nest, and the title.

**That "As it came" changes only what you changed is only tested,** even with no edit. Two parts of it are proved. Once
the page has chosen which stretches of your HTML to replace, all the rest is in the export, character for character. And
lines that are written anew show every character, picture and destination. Choosing the stretches, the attributes that
are kept, captions, columns and WordPress's comments are only tested. Each export is also checked, as it's made, to open
with the same words, destinations and levels as Clean, unless all of it was written anew.

**Opening or pasting HTML keeps its words and destinations,** once it's cut into tags and text. Every character but the
spaces is kept, and everything sealed, in order, with the destination of the link that it's in. Only a heading gains
anything, and that's the number of an item which starts with a heading. For one tag at a time, `<h1>` to `<h6>` are
those six sizes, a list counts from its start, and an item has its own value or the next, in its own or its list's
numerals. That this adds up over a post is only tested. So is the cutting, which leaves out what's hidden, lifts out
readings and seals links with no words, and so that every link which could be followed is exported. Tests alone also
cover reading and spelling numbers, which heading gains one, where a reversed list starts, the spaces between words,
where loose text is parted, the title and plain text.

**Describing a picture, or calling it decoration, changes only its `alt` and a silencing role.** Nothing else in the
post changes, and the other attributes found in its tag are kept as they were written, in order. A role goes only if the
picture is described and the role is found to silence it, and none is added. A saved description is never empty, and its
`alt` decodes to just that description, whatever signs it has. Tests alone cover cutting the tag up as a browser would,
its spaces, that what's saved is what you typed, and that the tag gets into each export. They also cover that
"As it came" changes only the tag.

**Each picture that's found to need a description has a note,** its own or its link's. No other picture gets a note of
its own, and decoration never does. Telling which pictures need one, which are decoration and which links are only a
picture is only tested.

**Packing a post for saving loses nothing,** and gathering its lines into lists and quotations always ends.

Everything else is only tested. That includes drawing the notes, what their buttons act on, the announcements, typing,
pasting, Undo, "Type over it", storing the post and updating an older one. The tests use a fake voice, simulated input
methods and Stet's own HTML tokenizer.

## Known limits

### These can lose or change your content

- **A form's buttons and boxes aren't shown.** Clean loses them with no warning, and so does any piece that you change.
- **A piece that's written anew loses whatever Clean drops,** apart from the attributes named under "As it came" below.
  That includes an `<abbr>`, a script, an icon that CSS draws, and a figure inside a list or quotation. Words that were
  only for a screen reader become visible. Export lists the piece, but not what it lost.
- **A tag that's left open can have untouched pieces written anew,** even with no edit. At worst it's every piece, with
  nothing from between them. The page finds these cases with its own parser, which misses a few, such as a link left
  open just before a table, or round a `<pre>` that has a link too.
- **Plain text that mentions a tag is opened as HTML,** even from a .txt file. The editor and Clean have nothing after a
  `<script>` in it.
- **A very large post isn't saved,** such as one with a 3 MB inline picture. The page says so, and a reload brings back
  the post before it. One of 1.5 MB is saved.
- **Quotations lose their edges.** Clean joins two that are side by side, and a nested one is flattened whenever it's
  written anew. A repaired quotation is put inside a real one just above it, even an embedded tweet, and that one loses
  its `cite`.
- **Repair all can take wording for a marker.** "– 5 °C" above "– 3 °C" loses its minus signs. So do dashes in code
  that's between `[code]` and `[/code]`, or in a monospace `<div>`.
- **Repair all can cut a sentence with a heading,** since sentences are found by punctuation and capitals. A bold
  "Last summer" above "I went to Mull." is offered, as is a bold "Smith" after "I stayed with J.". A Japanese question
  with "HTML" in it is taken to be in capitals, and is offered too.
- **Lists can be misjudged.** A title "3. Cooling" straight after step 2 is taken for a step, and a separate list
  straight after the steps is nested in them. "1. Mix", "1. Bake" and "1. Eat" become three lists. Word's "o" sub-item
  hides its list, and is made a quotation.
- **An item that starts with a quotation or a sublist loses its number,** or passes it to its next words. "As it came"
  loses it once any item of that list changes. A bulleted item that starts with a heading passes on its bullet too.
- **Typed items in two plain `<div>`s become one list in the first.**
- **Newlines can be taken the wrong way.** Loose text that was wrapped by hand is parted at each one. If a post gains
  many tags here, reopening its export takes the newlines inside its blocks for spaces.
- **Typing in the title flattens it,** so `E = mc<sup>2</sup>` becomes "E = mc2".
- **A `<q>`'s marks are written as characters** in Clean and in a changed piece, so your blog's theme no longer chooses
  them. A reading that has a link or a picture in it, or no word under it, is run into the line.
- **Typing is ignored** after Home on a line that starts with a picture, and after a click on any other label, where
  Backspace is too. Move there with the arrow keys.
- **The link dialog can guess wrong.** It takes "notes.txt" for a site, so type "./notes.txt", and it takes
  "example.com?email=a@b.org" for a mail address. It links the wrong letters if another tab types meanwhile.
- **Text that's dragged in loses its links.**

### These can leave a problem for a listener

- **A heading in a table, or after an item's words, isn't mended,** so it can skip a level. Closing up the levels above
  it can even open the gap, with no edit and no note.
- **Only an `<img>` with a label of its own can get a note.** An `<svg>` gets none, and nor does a picture in a table, a
  player or a sealed link. Blogger puts its captioned pictures in tables.
- **A description may never be heard.** A browser prefers the picture's aria-label, which the page never changes. It
  leaves out a picture that has `aria-hidden="true"`, or an alt and `role="presentation"`, though the transcript reads
  both.
- **Twins can be missed where a browser names a link by other words than it shows.** That's a link with both words and
  an aria-label, one whose `<img>` is hidden from a listener, one that crossed tags cut in two, and one round several
  paragraphs of which some were written anew.
- **Only English words count as vague,** and only the punctuation listed under "Headings and sentences" is known.

### Other limits

- It has only been tried in Chromium, and Stet's pages are experimental. Nobody has tried a real screen reader, voice or
  phone, or WordPress, which may ask to recover a block that was written anew.
- The export isn't a sanitizer, since what's sealed goes out as it came.
- Reopening an export asks about its decoration again, since no role is added here.
- A pasted picture is shown another's caption if their captions come before them.
- The transcript reads hidden text and scripts that are inside a table.
- A right-to-left post is shown left to right, so an English word in a Hebrew sentence is out of order.
- Ctrl+Z does nothing on a keyboard where that key gives another letter, such as "я".
- Export can be slow if many tags are left open. It took 12 seconds on 100 sections that each left two.

## The page's rules

### Notes

- Repair all takes every offer but the lists that it skips, whose markers are all unclear. Such a list's note says so,
  and still works. Links and pictures are left for you to choose, and count as left to mend.
- An offer can be turned down, but a flag stays until its link is mended. A double click on a note's button acts once.
- A marker is formatting, so a repair takes it away. Quotation marks are wording, so they stay.
- A line with any label but the more mark isn't offered as a heading. The more mark is silent, and changes no offer.
- A caption is announced as one, is never offered a repair, and never puts the line below it in doubt.

### Headings and sentences

- The title is level 1, and an `<h1>` that holds a label isn't the title. Other levels come from how prominent the
  headings are. So real headings that skip are closed up too, and one repair can change the levels after it.
- A doubtful line isn't offered as a heading. A line is doubtful if, say, it stops on "and", or follows a paragraph that
  has no full stop or stops on "Mr.". So is one above a dash that begins no list, though "- a tin", with a hyphen and no
  full stop, is taken for an item.
- The lines beside a doubtful one aren't offered either if they're bold and the same size, as they may be one wrapped
  phrase. Nor is a line with eight of those on one side. The toolbar can make any whole line a heading.
- A bold line is offered even if its sentence goes on with a capital or "[". So is one that follows an initial, a
  picture's own line or a line that looks like a title, and a large one that follows a colon.
- "，", "、" and "،" count as commas, "；" and "؛" as semicolons, and "：" as a colon. A sentence ends at ".", "!", "?",
  "。", "！", "？", "।" or "؟".

### Lists

- A numbered line that's dressed as a heading, such as a bold "2. Food", ends the list above it and keeps its number as
  wording. It gets the offer that it would with no list beside it, which is none if it's doubtful or the post's last.
- But it stays an item if the item just above has the number before, or the item just below has the number after. Blank
  lines between them don't matter, and nor do bullets, unless the other step is dressed as a heading too.
- Typed dashes straight after a step belong to it, even the last step, unless they go back out to line up with an item
  that the step is nested in.
- A list keeps its letters or Roman numerals. They come from `type`, or from `list-style-type` in a style attribute or a
  class, but not from the blog's theme. Typed numbers are always digits.
- A countdown, reversed or typed, is one list. One that ends at 1 grows and shrinks at the top, and any other keeps its
  start. A new item follows its list, and below an edit only the items that were counting on are renumbered.
- A numbered item that starts with a heading becomes a heading that begins with its number, and its other words become
  paragraphs. Words after an item's nested list become a paragraph too. A heading after an item's own words is read as
  more of them, and so is a caption in an item.

### Links

- A link is one `<a>`, here and in both exports, even with a line break in it. Two that touch are two, even with one
  destination, but an `<a>` that's only a space joins a link that it touches if they share a destination.
- A link round several paragraphs is one in each, as Clean writes it. It's also compared by all its words together, as
  "As it came" has it, and that flag goes on its first paragraph. Destinations are compared exactly as they're written.
- A link with no words, such as an icon, is named by its aria-label, and flagged if it has none. A link round a picture
  is only sealed if it has an aria-label and the picture has no description. An `<svg>` that's `aria-hidden` has none.
- Case and punctuation don't make a word telling, but a plural is another word. A linked picture has the words of its
  description, and a bare address has none. If the sentence has none to add, the note says so, and offers
  "Type over it".
- After "Type over it", all that you type, compose or paste within the line belongs to the link, with its destination
  and attributes, even if you've deleted its every letter. That includes the first of several pasted lines, and a pasted
  link unless it's sealed. It ends when you move the cursor, start a new line or delete outside the link. A link that
  has nothing but spaces then goes.
- The link dialog makes one link of what's selected, unless its links' attributes differ. It takes "example.com" for a
  site. It keeps an address as typed if the part before any "/", "?" or "#" ends in .html, .htm, .php, .pdf, .jpg,
  .jpeg, .png or .gif, in any case.
- A link that's pasted from another page keeps its attributes, except its style and its handlers.

### Pictures

- No picture is ever loaded. Its description is its `alt`, or with none, its `aria-label` or its `title`.
- A picture gets a note, with "Describe it" and "It's decoration", if its description is empty or a file name. A file
  name has no spaces. It ends in .jpg, .jpeg, .png, .gif or .webp, or is IMG, DSC or PXL followed only by digits, "_"
  and "-", in any case.
- A flagged link that's only a picture offers "Describe it" in place of "Type over it", beside any proposals, and the
  picture gets no second note. If the picture is decoration, the link has no words, so it stays flagged.
- A click selects a picture. The toolbar's "Describe picture" takes the first in the selection, or one that the cursor
  touches, even if it's decoration. The dialog has the file's name, and the caption of the innermost figure that has
  one. For a pasted picture, that's the caption just below it.
- Saving a description sets the `alt`, with spaces trimmed and squeezed, and removes the role "presentation" or "none".
  A blank one is refused. A no-break space stays if it's alone between two words. One Undo takes back each choice.
- Decoration has `alt=""`, and is silent. A link, item or heading that holds it is still announced, and on a line of its
  own the strip says "blank". WordPress gives an empty `alt` to every picture that was forgotten, so one that's opened
  or pasted is decoration only if it also has one of those two roles.

### Quotation marks, readings and languages

- A `<q>`'s marks are letters that you can edit, and they take no offer from their line. They're the ones that Chromium
  draws for the `lang` round it, or else “ ” and ‘ ’. A `<q>` that's left open is closed after its last words.
- A reading is drawn above its word and is in both exports, but isn't heard. It's plain text that can't be edited here,
  and deleting the word's first letter deletes it. A second reading is added to the first, and `<rp>` is dropped. A link
  that's moved or made here takes in the whole word.
- Typing goes on in a phrase's language inside it, and to the end of its last word.

### Opening, editing and saving

- HTML is read much as a browser reads it. A link lasts until its `</a>` or the next `<a>`, and any heading's end tag
  ends a heading. A table or the like that's never closed gets its end tag, and a link or comment that's left open
  inside it is closed there. A formula, a player or an image map stays in its line.
- When loose text is opened, it keeps its spaces, a blank line parts its paragraphs and a newline its lines. A newline
  beside a `<br>` is the same break. None of this is so for a paste, or for a whole page, which starts with a doctype,
  `<html>`, `<head>` or `<body>`. Newlines inside a block, such as a quotation, only count if the post has hardly any
  `<p>`, `<div>` or `<br>` tags.
- Blank lines are spacing. They aren't exported, and don't end a list. Enter after a picture starts a line below its
  caption.
- A paste keeps a line break at either end of plain text, where it acts as Enter does, or of lines that were copied
  here. Those keep their headings' prominence.
- An anchor lasts until its whole line is deleted along with a line break. One on the title, on a blank line or at the
  very end moves to the next written line, or else the last. A pasted copy doesn't repeat it.
- One post is kept in this browser, with the HTML that it came from, and every tab shows it. Undo doesn't outlast a
  reload. Typing in the title and in the body are undone separately.
- A post that an older version saved is read afresh from its HTML, and gets its paragraphs, links, quotation marks and
  readings back, except in lines whose words, links or look you had changed, or that you pasted from elsewhere. One from
  before lists kept their letters has to be opened again to get those.

### Exporting

- Copy code and Download give the export that's chosen, and only Clean's download adds the title. "Copy formatted text"
  is always Clean.
- Clean drops colors, fonts, alignment, classes, languages, wrappers, comments, scripts, hidden text and a worded link's
  other attributes, but nothing that's sealed. A list or heading inside a quotation comes out of it.

### As it came

- It's offered for a post that was opened from HTML, and follows Undo. Plain text, the sample and a post that was saved
  without its HTML have only Clean.
- A piece that's as it was opened comes back character for character, and so does all that's between pieces. That goes
  by what the editor shows, so a piece that's typed again counts. So does an element or a figure that's only been moved,
  unless that changes the language or alignment round it. Describing a picture changes only its tag, so Export doesn't
  list its piece for that.
- A changed piece is written anew in its old place, and Export lists it. So is a heading whose level changes, and each
  end of a `<q>` that's round several pieces, if either is. Lines, lists and quotations keep their class, lang, dir and
  alignment, words their lang, and links all their attributes. Quotation marks aren't escaped.
- A new piece goes after the one above it, in the same wrapper, but outside any figure. Lines that get between a picture
  and its caption stay in the figure, so that the words keep their order. A new piece has no class, lang or dir of its
  own, unless it's half of a line that was split.
- A deleted piece takes its anchors and leaves its wrappers, except a figure or a link that's left empty. A figure that
  still has a script or hidden text isn't empty.
- The title's `<h1>` stays where it came, and goes if the title is emptied. A post that came without one gets none.
- In a WordPress post, a paragraph, heading, list or quotation that's new, or of a new kind, gets its own pair of
  comments. One that's deleted, merged or of a new kind loses its old pair. Bullets and numbers are different kinds. A
  changed list or quotation loses the pairs inside it.
- A repair leaves words in their own `wp-block-column`. So a list or quotation that runs across columns is one for each
  column here, though it's one in the editor and in Clean. An item that you add just above a real list joins it, in that
  list's column.
- Where a tag left open would give a reader other words or links than the editor shows, a `</a>`, `<br><br>` or
  `<p></p>` is added. If that isn't enough, as much is written anew as it takes.

## The code

```sh
stet run --watch    # serves the page, and rebuilds it as you edit
stet prove && stet test
stet release        # writes the site to site/dist
```

The code is in site/src/, where each claim is beside its function, and each folder's tests share a helpers.tests.

- **rules/** has the post, and all that's inferred from it. Start with post.stet.
- **editing/** has what keys and buttons do to a draft, with a file for each kind of edit.
- **formats/** parses and writes HTML and the saved post. source.stet decides how a post's HTML is read, and shown.stet
  is the model of a browser that the claims use.
- **original/** makes "As it came", by putting the changes back into the author's own HTML.
- **page/** has the state and the views.

The page uses Stet's look, icons, dialog, toasts, tabs, menus, tooltips, shortcuts, uploads, code_view, tree_view and
undo. The editable text is drawn by hand, since this copy of Stet has no extra/rich_editor. It leaves out data_table,
since the links are a short list in the post's order. It leaves out diff_view, since a repair changes no words, and
panes, since they fill a fixed box and here the post scrolls with the page.
