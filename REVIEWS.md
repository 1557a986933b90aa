# Reviews

Since these were written, bugs 2 to 4 of the first review have been mended, and bugs 1, 2 and 4 of the second, along
with the `<svg>` part of its bug 5. The note on a link whose picture is decoration now has a button. The rest is open.

## 2027-01-08, at e06d996

I drove the built page in Chromium. I tried about 100 posts by hand, and read the doubtful exports in its
accessibility tree. I also tried Undo, reloads, double clicks, two tabs, odd descriptions, files with CRLF or
cut short, and posts of 150 sections, where no step took a second. In about 1,200 generated posts with random
edits, Chromium found the same words, destinations, heading levels and alts in both exports. About 700 scraps
of loose HTML gave no panic or wrong alt. I didn't try WordPress, the voice or a real screen reader.

Below, P is `<p>We walked along the shore for an hour.</p>`.

### Bugs, worst first

**1. A repair deletes a button that the editor never showed.** Open this between two Ps, and choose Repair all:

```html
<form action="https://pay.example/donate"><p><b>Support this blog</b><br><input type="image" src="donate.gif" alt="Donate"></p></form>
```

- Right: the Donate button is still in "As it came", or the author is told that it will go. A reader sees and
  hears it, and README.md doesn't list form controls among what's dropped.
- Seen: the form holds only `<h2>Support this blog</h2>`. Export lists the piece as written anew, but nothing
  mentions the button. It's in neither the editor nor the transcript, and Clean drops it even with no edit.
  Repairing `<p>- <input type="checkbox" checked> Tent<br>- <input type="checkbox"> Stove</p>` loses both boxes.

**2. Links with identical text and different destinations aren't always flagged.** Open any of these:

```html
<p>Read the <a href="/2025">annual<br>report</a> today.</p><p>Or the <a href="/2026">annual report</a> instead.</p>

<p><a href="/rye"><img src="rye.jpg" alt="Rye loaf"></a><a href="/rye">Recipe</a></p><p><a href="/spelt"><img src="spelt.jpg" alt="Spelt loaf"></a><a href="/spelt">Recipe</a></p>

<p><a href="/a">Annual report <img src=pdf.png alt="PDF"></a> and <a href="/b">Annual report<img src=pdf.png alt="PDF"></a></p>
```

- Right: both links are flagged, as SPEC.md says. In each "As it came" export, Chromium finds two links with one
  name: "annual report", "Recipe" and "Annual report PDF".
- Seen: no note, and "Nothing left to mend". The first link is announced as two, "annual" and "report", and Clean
  exports it as two. In the second post, each picture's link and the link after it are announced as one, and a
  link that says only "here" isn't flagged in that place either. In the third, the transcript itself has the
  same words twice.

**3. A repair changes the wording of a line with `<q>` or `<ruby>`.** Open either between two Ps, and choose
Repair all:

```html
<p><b>Why I said <q>never</q></b></p>

<p><b><ruby>東京<rt>とうきょう</rt></ruby>の旅</b></p>
```

- Right: the headings still read `Why I said “never”` and `東京の旅`, with its reading above it. SPEC.md says that
  repairs never change the wording, and README.md that quotation marks are wording.
- Seen: "Made 1 repair, without changing a word." Both exports have `<h2>Why I said never</h2>`, with no quotation
  marks, and `<h2>東京とうきょうの旅</h2>`, which says Tokyo twice.

**4. What an input method types over a selected picture is lost.** Open P and `<p><img src=a.jpg alt=A></p>`,
click the picture, and compose "日". I used Chromium's simulated input method.

- Right: "日" replaces the picture, as a plain letter does.
- Seen: the post is unchanged, and "日" is nowhere. Composing beside the picture works.

### For the owner to decide

README.md names most of these gaps. I tried each, and each could hurt a user.

- **Closing up levels can open a gap.** P and `<h3>Method</h3><table><tr><td><h4>Tip</h4></td></tr></table>` is
  exported as an h2 and then an h4, with no edit, under "Nothing left to mend". "As it came" does the same if the
  h4 follows an item's words.
- **A saved description may never be heard.** Describe `<img src=a.jpg aria-label="IMG_1">` as "Boats". The
  transcript says "Boats", and Chromium still names it "IMG_1". Chromium leaves out a picture that has
  `aria-hidden="true"`, or an alt and `role="presentation"`, though the transcript reads both. README.md names
  only the first of these three.
- **An undescribed picture in a table gets no note,** so the page can say "Nothing left to mend". Blogger puts its
  captioned pictures in tables.
- **"It's decoration" makes a nameless link** of `<a href=big.jpg><img src=a.jpg alt=IMG_1></a>`. It's then
  flagged, by a note with no button.
- **Repair all can change the meaning.** "– 5 °C on Monday" above "– 3 °C on Tuesday" loses its minus signs. A bold
  "Smith" on a line between "I stayed with J." and "Junior that year." becomes a heading, which SPEC.md rules out.
- **Repairing one line drops a script elsewhere in its paragraph,** such as an embed's, without naming it.
- **Typing in one item of a list takes the number from another,** if that one starts with a quotation.
- **A pasted picture can be shown another's caption.** Paste two figures whose captions come before their pictures.
  The first picture's dialog has the second's caption.
- **A post with a 3 MB inline picture isn't saved.** The page says so, and a reload brings back the post before it.
  One of 1.5 MB is saved. README.md gives no limit.

## 2027-01-08, at 12cba46

A second look in Chromium, where the first didn't go: posts from WordPress's classic editor, other languages,
quotations side by side, style sheets that hide text, the real clipboard, dropped text, Word's and Google Docs'
HTML (written by hand), files in other encodings, shortcuts inside dialogs, a phone's width, and Listen with a
fake voice while the post changes. About 4,500 random keys, cuts and pastes, most of them checked against a
plain-text model, gave no panic, and showed only the last bug below. With 20,000 words or 1,500 links, no step
took much over a second. I didn't try WordPress, a real voice or a real screen reader.

The four bugs above are still open, since no code has changed. P is as above.

### Bugs, worst first

**1. Mending one link can run a classic WordPress post's paragraphs into one.** Open this, and take the link's
proposal, "timetable":

```html
We took the ferry from Oban.

The timetable is <a href="/ferry">here</a>.

<strong>Where to eat</strong>

The inn does a good chowder.
<p style="text-align: center;">The end.</p>
```

- Right: five paragraphs, with "Where to eat" offered as a heading, and only the link's paragraph changed. That's
  what happens to the first four without the centered line. README.md warns only of reopening an export.
- Seen: the first four open as one line, and no heading is offered. After the link is moved, "As it came" has them
  in one `<p>`, with the blank lines gone. Nine paragraphs and an embedded tweet in a `<div>` do the same.

**2. A bold phrase inside a sentence is made a heading, if the comma before it isn't ",".** Open any of these, and
choose Repair all:

```html
<p>如果明天下雨，<br><b>比赛就会取消，</b><br>请大家留意通知。</p>

<p>私が一番好きなパンは、<br><b>ライ麦パン</b><br>です。</p>

<p>إذا أمطرت غدا،<br><b>سنلغي الرحلة</b><br>ونبقى في البيت.</p>
```

- Right: no offer. Each is one sentence, so SPEC.md rules it out, and README.md says that a line is mid-sentence if
  the prose above it stops on a comma. With "," the first two get none.
- Seen: each sentence is cut into a paragraph, an `<h2>` and a paragraph. The first heading even ends on its comma.

**3. A repaired quotation is put inside someone else's.** Open this after P, and choose Repair all:

```html
<blockquote class="twitter-tweet"><p>The ferry is off today.</p>— CalMac</blockquote>
<script async src="widgets.js"></script>
<p><i>“The sea decides, and we obey.”</i></p>
```

- Right: the last line becomes a quotation of its own, and the tweet comes back character for character.
- Seen: in "As it came" the line has moved above the script, into the tweet's `<blockquote>`, so it's given as part
  of the tweet. An embed's script that replaces that element would remove it too, which I couldn't try. A plain
  `<blockquote cite="/a">` takes the line in as well, and loses its `cite`.

**4. "Type over it" can delete the link.** Open `<p>Click <a href="/rye">here</a>.</p>`, and choose "Type over it".
Type "x", Backspace and "rye". Or paste words that were copied from the post, or from another page.

- Right: the new words lead to /rye, as they do with no slip, or when plain text is pasted. The button is there to
  reword the link.
- Seen: `<p>Click rye.</p>`, with no link, and "Nothing left to mend". A later slip cuts the link short: "rye gide",
  three Backspaces and "uide" give `<a href="/rye">rye g</a>uide`. So does an accent from a dead key, which I
  simulated: of "café guide", only "café" is linked.

**5. Code and hidden text inside an icon or a table are taken for words, which also hides twin links.** Open:

```html
<p>Read the <a href="/2025">annual report <svg><style>.a{fill:red}</style></svg></a> or the <a href="/2026">annual report</a>.</p>

<table><tr><td>Rye<span hidden>secret</span><script>var x=1</script></td></tr></table>
```

- Right: both links are flagged, as SPEC.md says, and the table is heard as "Rye". Chromium names both links
  "annual report", and the cell "Rye".
- Seen: "Nothing left to mend". The transcript has "graphic.a{fill:red}" and "table Ryesecretvar x=1". A link that's
  only that icon has no name, and isn't flagged. `<svg aria-hidden="true"><title>PDF</title></svg>` hides the twins too.

**6. Typing is ignored after Home, on a line that starts with a picture.** Open P and
`<p><img src=a.jpg alt=Boats> The bay was calm.</p>`. Put the cursor in "bay", press Home, and type "Look".

- Right: "Look" goes before the picture, as it does if the cursor gets there by the left arrow.
- Seen: nothing changes, even at Enter. It's the same after a click on the label of a table, code, a divider, a
  player, an `<svg>` or a "more" mark, where Backspace does nothing either.

### For the owner to decide

- **Plain text that mentions a tag is opened as HTML,** even from a .txt file. Of the paragraphs "Use `<br>` for a
  break.", "A `<script>` tag runs code." and "The last line.", the editor and Clean have nothing after "A".
- **Repair all takes the dashes out of code** that's between `[code]` and `[/code]`, or in a monospace `<div>`.
- **A changed piece shows what was meant only for a listener, and drops icons.** A `screen-reader-text` span loses
  its class, and `<i class="fa fa-star" role="img" aria-label="one star"></i>` goes.
- **A link's aria-label is ignored if it has words.** Two links labeled "Read more" get no note, though Chromium
  gives both that name.
- **Quotations lose their edges.** Moving a link in a nested quotation flattens it, so a reply can't be told from
  what it quotes. Clean joins two quotations that are side by side, even with no edit.
- **"1. Mix", "1. Bake" and "1. Eat" are offered as one list, and become three** of one item each.
- **A list with Word's "o" sub-item isn't offered as a list,** and Repair all makes the sub-item a quotation.
- **A Japanese question with "HTML" in it is "in capitals",** and Repair all makes it a heading.
- **A right-to-left post is shown left to right,** so a Hebrew sentence with an English word in it is out of order.
- **Typing in the title flattens it.** `<h1>E = mc<sup>2</sup></h1>` becomes "E = mc2" in "As it came".
- **Smaller things.** Ctrl+Z does nothing when that key gives "я" (simulated). The link dialog makes
  "example.com?email=a@b.org" a mailto address, and links the wrong letters if another tab types meanwhile. Dropped
  text loses its links. Export took 12 seconds on 100 sections that each leave a named anchor and a link open.
