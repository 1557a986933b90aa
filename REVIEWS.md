# Reviews

## 2027-01-08, at e06d996

I drove the built page in Chromium. I tried about 100 posts by hand, and read the doubtful exports in its
accessibility tree. I also tried Undo, reloads, double clicks, two tabs, odd descriptions, files with CRLF or
cut short, and posts of 150 sections, where no step took a second. In about 1,200 generated posts with random
edits, Chromium found the same words, destinations, heading levels and alts in both exports. About 700 scraps
of loose HTML gave no panic or wrong alt. I didn't try WordPress, the voice or a real screen reader.

Below, P is `<p>We walked along the shore for an hour.</p>`.

### Bugs, worst first

**1. A repair deletes a button that the editor never showed.** Open this between two Ps, and choose Repair all:

```html
<form action="https://pay.example/donate"><p><b>Support this blog</b><br><input type="image" src="donate.gif" alt="Donate"></p></form>
```

- Right: the Donate button is still in "As it came", or the author is told that it will go. A reader sees and
  hears it, and README.md doesn't list form controls among what's dropped.
- Seen: the form holds only `<h2>Support this blog</h2>`. Export lists the piece as written anew, but nothing
  mentions the button. It's in neither the editor nor the transcript, and Clean drops it even with no edit.
  Repairing `<p>- <input type="checkbox" checked> Tent<br>- <input type="checkbox"> Stove</p>` loses both boxes.

**2. Links with identical text and different destinations aren't always flagged.** Open any of these:

```html
<p>Read the <a href="/2025">annual<br>report</a> today.</p><p>Or the <a href="/2026">annual report</a> instead.</p>

<p><a href="/rye"><img src="rye.jpg" alt="Rye loaf"></a><a href="/rye">Recipe</a></p><p><a href="/spelt"><img src="spelt.jpg" alt="Spelt loaf"></a><a href="/spelt">Recipe</a></p>

<p><a href="/a">Annual report <img src=pdf.png alt="PDF"></a> and <a href="/b">Annual report<img src=pdf.png alt="PDF"></a></p>
```

- Right: both links are flagged, as SPEC.md says. In each "As it came" export, Chromium finds two links with one
  name: "annual report", "Recipe" and "Annual report PDF".
- Seen: no note, and "Nothing left to mend". The first link is announced as two, "annual" and "report", and Clean
  exports it as two. In the second post, each picture's link and the link after it are announced as one, and a
  link that says only "here" isn't flagged in that place either. In the third, the transcript itself has the
  same words twice.

**3. A repair changes the wording of a line with `<q>` or `<ruby>`.** Open either between two Ps, and choose
Repair all:

```html
<p><b>Why I said <q>never</q></b></p>

<p><b><ruby>東京<rt>とうきょう</rt></ruby>の旅</b></p>
```

- Right: the headings still read `Why I said “never”` and `東京の旅`, with its reading above it. SPEC.md says that
  repairs never change the wording, and README.md that quotation marks are wording.
- Seen: "Made 1 repair, without changing a word." Both exports have `<h2>Why I said never</h2>`, with no quotation
  marks, and `<h2>東京とうきょうの旅</h2>`, which says Tokyo twice.

**4. What an input method types over a selected picture is lost.** Open P and `<p><img src=a.jpg alt=A></p>`,
click the picture, and compose "日". I used Chromium's simulated input method.

- Right: "日" replaces the picture, as a plain letter does.
- Seen: the post is unchanged, and "日" is nowhere. Composing beside the picture works.

### For the owner to decide

README.md names most of these gaps. I tried each, and each could hurt a user.

- **Closing up levels can open a gap.** P and `<h3>Method</h3><table><tr><td><h4>Tip</h4></td></tr></table>` is
  exported as an h2 and then an h4, with no edit, under "Nothing left to mend". "As it came" does the same if the
  h4 follows an item's words.
- **A saved description may never be heard.** Describe `<img src=a.jpg aria-label="IMG_1">` as "Boats". The
  transcript says "Boats", and Chromium still names it "IMG_1". Chromium leaves out a picture that has
  `aria-hidden="true"`, or an alt and `role="presentation"`, though the transcript reads both. README.md names
  only the first of these three.
- **An undescribed picture in a table gets no note,** so the page can say "Nothing left to mend". Blogger puts its
  captioned pictures in tables.
- **"It's decoration" makes a nameless link** of `<a href=big.jpg><img src=a.jpg alt=IMG_1></a>`. It's then
  flagged, by a note with no button.
- **Repair all can change the meaning.** "– 5 °C on Monday" above "– 3 °C on Tuesday" loses its minus signs. A bold
  "Smith" on a line between "I stayed with J." and "Junior that year." becomes a heading, which SPEC.md rules out.
- **Repairing one line drops a script elsewhere in its paragraph,** such as an embed's, without naming it.
- **Typing in one item of a list takes the number from another,** if that one starts with a quotation.
- **A pasted picture can be shown another's caption.** Paste two figures whose captions come before their pictures.
  The first picture's dialog has the second's caption.
- **A post with a 3 MB inline picture isn't saved.** The page says so, and a reload brings back the post before it.
  One of 1.5 MB is saved. README.md gives no limit.
