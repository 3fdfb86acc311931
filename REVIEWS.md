# Reviews

## 2027-01-06, of 756ebf0

### Bugs, worst first
Each input is a whole export, run as `tmp/main in.html --out out.html`. Browsers escape their descriptions and write UTF-8 today, so these need an export that's old, was edited by hand or came from another tool.

1. **The rest of a description is lost, without a word, after a link or a rule in it.**
   - Input: `<DL><DT><A HREF="https://a.org/">A</A><DD>See <a href="https://b.org/">this</a> first. The door code is 4711.</DL>`
   - Right: b.org becomes a bookmark, as the owner decided, and A's description still has "first. The door code is 4711." NOTES.md only lets a link's description be left out if another copy has all of it.
   - Got: A's description is "See". The rest is in neither the file nor the report, and the exit code is 0. Likewise `<DD>above<hr>below` saves "above", and `<DD>x <a name="n">y</a> z` saves "x y".
2. **A description's paragraphs are run together, which can change what it says.**
   - Input: `<DL><DT><A HREF="https://a.org/">A</A><DD>Serves 4<p>2 eggs</p><p>1 cup of flour</p></DL>`
   - Right: three lines, as a browser shows them, or at least a space between them.
   - Got: "Serves 42 eggs1 cup of flour", with no warning and exit code 0.
3. **An export is refused though it's in the encoding that it declares.**
   - Input: `<META CHARSET="windows-874"><DL><DT><A HREF="https://a.org/">ข่าว</A></DL>`, with the title as the bytes A2 E8 D2 C7.
   - Right: one link called "ข่าว". NOTES.md says that an encoding's name is read "as browsers take that name", and this is their name for Thai. The same bytes are read if they're declared as `tis-620`.
   - Got: "this isn't UTF-8, or in an encoding that it declares", and exit code 1. The names `windows-31j`, `x-sjis`, `x-euc-jp`, `x-gbk`, `x-mac-roman` and `iso-8859-8-i` fail too. So do some characters that browsers read, such as ① in `euc-jp` (AD A1) and € in `big5` (A3 E1) or `gb2312` (80).

### For the owner to decide
These follow the rules as they're written, but could hurt.
- **Should a cut-off export with no outer list, such as Safari's, get a warning?** NOTES.md names a cut between two top folders, but one among the top-level links passes too, even inside a title. A file that ends `</DL><DT><A HREF="https://b.org/">Bank of I` is merged with that half title, no warning and exit code 0. So is one that ends inside a top folder's name.
- **Should a site's name count as an address?** With `--keep-first`, my "Socket.IO" for `https://socket.io/` was replaced by an older export's "502 Bad Gateway", and my "Booking.com" by "Attention Required! | Cloudflare".
- **Should moving one subfolder pair its old and new parents?** The new export has Archive/Trip, with five links. The old one has Personal/Trip, and Personal/Bank with two. Archive and Personal are paired, as the report says, so Personal is gone and Bank is saved in Archive.
- **Should `--sort` spare a toolbar that isn't marked?** A top folder called "Favorites", Safari's name for its toolbar, loses its hand-made order if it has no mark, even with `--keep-first`.
- **Should the report say when two links have one keyword?** If two exports give "w" to different links, both are saved with it and nothing is said, though a keyword can only open one.
- **May a wrong command line change an export?** `tmp/main a.html --srot -o n.html >> a.html 2>&1` adds the error to a.html. NOTES.md names this exception, but its rule 6 has none.

Three limits that the owner has already accepted are as described. A bookmarklet that has lost its quote can swallow a link. An anchor in a folder's description ends the folder. Alike folders are costly: 2,000 in each of five exports took 23 seconds and 3.7 GB.

### What else was tried, with no bug found
- 600 random merges of two to five exports, half with `--keep-first`, each with and without `--sort`, were checked by a separate Python script. It checked each address and date, the sorted tree, that the report is the same, that the first export's links keep their places, and that merging again changes no description.
- 800 merges with control characters, odd spaces, character references and stray escapes in titles, descriptions, addresses and attributes were all saved, with no panic.
- By hand: folders that swapped places with their children, an imported tree inside another, two toolbars, two exports in one file, one export named twice, a file padded with zero bytes, odd dates, and markup in bookmarklets and icons.
- Files: an output that's a symbolic or hard link to an export, a folder, or in a missing folder, exports from pipes, and a report sent to a full device.
- Size: 384 MB of exports with icons took 10 seconds, and 200,000 links in one folder took 12.

No real browser was tried.

## 2027-01-07, of 998e3ec

The code is as it was for the review above, so its bugs and questions are still open. This one looked elsewhere.

### Bugs, worst first
Each input goes between `<DL>` and `</DL>`, and is run as `tmp/main in.html --out out.html`. Each run exits with 0, and gives no warning.

1. **Of two live bookmarks for one site, one feed is lost, and the other can get its title.** Old Firefox exports have these.
   - Input: `<DT><A HREF="https://news.org/" FEEDURL="https://news.org/world.xml">World news</A><DT><A HREF="https://news.org/" FEEDURL="https://news.org/football.xml">Football results</A>`
   - Right: both feeds are kept, or the report names the one that's dropped, as it does a keyword. NOTES.md lets an attribute keep its first value, but this one is an address that was bookmarked, and is saved as a link if it has no site.
   - Got: one bookmark, called "Football results", with the feed world.xml. The report calls the two duplicates, and football.xml is in neither it nor the file.
2. **An address beats a real title, if it's shown without its scheme and isn't the start of the link's own.**
   - Input: `<DT><A HREF="https://food.example/pie">Apple pie</A><DT><A HREF="https://food.example/pie">www.food.example/recipes/2014/pie.html</A>`
   - Right: "Apple pie". NOTES.md ranks "a title that's some other address" below a real one, and with `https://` before it, this one does lose.
   - Got: "www.food.example/recipes/2014/pie.html". Other spellings of the link's own address win too: "food.example/pie?utm_source=mail" here, and "münchen.de/rathaus" over "Rathaus" for `https://xn--mnchen-3ya.de/rathaus`. With `--keep-first`, such a title in the first export isn't replaced.
3. **Some unescaped tags in a title cut it short, and change the folders.** Browsers escape these, so it takes a hand-edited export or another tool's.
   - Input: `<DT><H3>About <h1> tags</H3><DL><DT><A HREF="https://a.org/">Styling <h3> headings</A></DL>`
   - Right: the link "Styling headings" in the folder "About tags", since NOTES.md says that markup inside titles is dropped. Or the run stops and names the line.
   - Got: an empty folder "About", the link "Styling" at the top level, and a new empty folder "headings". A link's title also ends at `<hr>`, `<dt>` or `<dd>`. With `</dl>` in it, the rest of its folder moves up a level.
4. **A description's lines are run together if they end in CR alone,** as in a file from an old Mac.
   - Input: `<DT><A HREF="https://a.org/">A</A><DD>Serves 4&#13;2 eggs`, or the same with a raw CR.
   - Right: two lines, or at least a space between them.
   - Got: "Serves 42 eggs". That's the harm of bug 2 above, with no tag involved. A second `<DD>` in place of the CR does it too.
5. **A `<meta charset>` in a bookmarklet or a comment is taken for the export's own.**
   - Input, saved in Windows-1251: `<DT><A HREF="javascript:document.write('<meta charset=iso-8859-1>')">x</A><DT><A HREF="https://a.org/">Новости</A>`
   - Right: it's refused, as it is without the bookmarklet, since it declares no encoding and none is guessed.
   - Got: the title "Íîâîñòè". So does a file that declares `windows-1251` after a commented-out `<META CHARSET="iso-8859-1">`.
6. **A host's case is only ignored for A to Z.** This needs an export that doesn't write hosts in their `xn--` form.
   - Input: `<DT><A HREF="https://MÜNCHEN.de/">a</A><DT><A HREF="https://münchen.de/">b</A>`
   - Right: one link, since README.md says that the host's case doesn't matter.
   - Got: two.

### For the owner to decide
These follow the rules as they're written, but could hurt.
- **Should "Trash" be a home?** It counts as a subject folder, so a link that I use can be filed among those that I deleted. With a, b and c in Work, and a in an older export's Trash, a is saved only in Trash, which is the smaller folder. That happens with `--keep-first` too, if the first export has both copies. And a newer Trash with three of an older Recipes' four links is paired with it, so all four are saved in Trash.
- **Should Safari's Reading List be paired?** With `--keep-first`, my Recipes shared three of its four links with an older Reading List. It was saved with that folder's `ID="com.apple.ReadingList"`, so Safari may take it for the Reading List. Named first, the Reading List takes all four links, and Recipes is gone.
- **Should a folder's description outlive its links?** Flat has the description "The door code is 4711." and one link, which another export has deeper. Flat is left out, as the report says, but the description is in neither the file nor the report.
- **Should attributes that belong together come from one copy?** A link with the keyword "d" and no POST_DATA was saved with the POST_DATA of a copy whose keyword was dropped. Two searches that differ only in POST_DATA became one, with the first's data and the second's title. And `PRIVATE="0"` beats a later copy's `PRIVATE="1"`. Only the dropped keywords are reported.
- **Should `Moore's_law` and `Moore%27s_law` be one page,** or at least look alike? They're two links, and so are `C_(language)` and `C_%28language%29`, with no "looks like" under `--keep-first`. That's safe, but README.md says that addresses which differ only in percent-escapes are equivalent, and gives only `%2F` as an exception.
- **Should a plain folder be emptied onto the toolbar because of its name?** My toolbar is "Bookmarks bar". An older export has its own toolbar, and beside it a plain folder "Bookmarks bar". That folder's links all land directly on my toolbar, even with `--keep-first`. With the exports named the other way round, the two stay apart.

### What else was tried, with no bug found
- 5,000 merges of two to five exports, each made from an earlier one by renaming, moving and refilling folders, and half with `--keep-first`. A separate Python script followed every folder into the result. It checked that folders of one path join, that an export's own folders stay apart, that each of the 7,445 reported pairs is one folder, and that no alike folders that could join were left apart. It also checked the homes that the report gives, each link's home without `--keep-first`, and that one result in five comes back unchanged when merged alone. The only exceptions were at a path that's marked as the toolbar, or for unfiled links, in one export and not in another, as in the last question.
- Many exports: 52 of 2,000 links took 6 seconds, and 365 took 48 seconds and 1.5 GB, with a top folder renamed halfway.
- Files: replacing a private file, a link to another file, a dangling link or a named pipe; a name of 255 bytes, and names that aren't UTF-8 or start with a dash; closed standard streams; and six runs racing for one output, of which one won.
- By hand: Firefox's current heading, `place:` addresses, `%s` keywords, and an export that holds an older copy of its own folder.

No real browser was tried. As the issue asked, README.md's proved list wasn't checked again.
