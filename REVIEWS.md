# Reviews

## 2027-01-06, of 756ebf0

### Bugs, worst first
Each input is a whole export, run as `tmp/main in.html --out out.html`. Browsers escape their descriptions and write UTF-8 today, so these need an export that's old, was edited by hand or came from another tool.

1. **The rest of a description is lost, without a word, after a link or a rule in it.**
   - Input: `<DL><DT><A HREF="https://a.org/">A</A><DD>See <a href="https://b.org/">this</a> first. The door code is 4711.</DL>`
   - Right: b.org becomes a bookmark, as the owner decided, and A's description still has "first. The door code is 4711." NOTES.md only lets a link's description be left out if another copy has all of it.
   - Got: A's description is "See". The rest is in neither the file nor the report, and the exit code is 0. Likewise `<DD>above<hr>below` saves "above", and `<DD>x <a name="n">y</a> z` saves "x y".
2. **A description's paragraphs are run together, which can change what it says.**
   - Input: `<DL><DT><A HREF="https://a.org/">A</A><DD>Serves 4<p>2 eggs</p><p>1 cup of flour</p></DL>`
   - Right: three lines, as a browser shows them, or at least a space between them.
   - Got: "Serves 42 eggs1 cup of flour", with no warning and exit code 0.
3. **An export is refused though it's in the encoding that it declares.**
   - Input: `<META CHARSET="windows-874"><DL><DT><A HREF="https://a.org/">ข่าว</A></DL>`, with the title as the bytes A2 E8 D2 C7.
   - Right: one link called "ข่าว". NOTES.md says that an encoding's name is read "as browsers take that name", and this is their name for Thai. The same bytes are read if they're declared as `tis-620`.
   - Got: "this isn't UTF-8, or in an encoding that it declares", and exit code 1. The names `windows-31j`, `x-sjis`, `x-euc-jp`, `x-gbk`, `x-mac-roman` and `iso-8859-8-i` fail too. So do some characters that browsers read, such as ① in `euc-jp` (AD A1) and € in `big5` (A3 E1) or `gb2312` (80).

### For the owner to decide
These follow the rules as they're written, but could hurt.
- **Should a cut-off export with no outer list, such as Safari's, get a warning?** NOTES.md names a cut between two top folders, but one among the top-level links passes too, even inside a title. A file that ends `</DL><DT><A HREF="https://b.org/">Bank of I` is merged with that half title, no warning and exit code 0. So is one that ends inside a top folder's name.
- **Should a site's name count as an address?** With `--keep-first`, my "Socket.IO" for `https://socket.io/` was replaced by an older export's "502 Bad Gateway", and my "Booking.com" by "Attention Required! | Cloudflare".
- **Should moving one subfolder pair its old and new parents?** The new export has Archive/Trip, with five links. The old one has Personal/Trip, and Personal/Bank with two. Archive and Personal are paired, as the report says, so Personal is gone and Bank is saved in Archive.
- **Should `--sort` spare a toolbar that isn't marked?** A top folder called "Favorites", Safari's name for its toolbar, loses its hand-made order if it has no mark, even with `--keep-first`.
- **Should the report say when two links have one keyword?** If two exports give "w" to different links, both are saved with it and nothing is said, though a keyword can only open one.
- **May a wrong command line change an export?** `tmp/main a.html --srot -o n.html >> a.html 2>&1` adds the error to a.html. NOTES.md names this exception, but its rule 6 has none.

Three limits that the owner has already accepted are as described. A bookmarklet that has lost its quote can swallow a link. An anchor in a folder's description ends the folder. Alike folders are costly: 2,000 in each of five exports took 23 seconds and 3.7 GB.

### What else was tried, with no bug found
- 600 random merges of two to five exports, half with `--keep-first`, each with and without `--sort`, were checked by a separate Python script. It checked each address and date, the sorted tree, that the report is the same, that the first export's links keep their places, and that merging again changes no description.
- 800 merges with control characters, odd spaces, character references and stray escapes in titles, descriptions, addresses and attributes were all saved, with no panic.
- By hand: folders that swapped places with their children, an imported tree inside another, two toolbars, two exports in one file, one export named twice, a file padded with zero bytes, odd dates, and markup in bookmarklets and icons.
- Files: an output that's a symbolic or hard link to an export, a folder, or in a missing folder, exports from pipes, and a report sent to a full device.
- Size: 384 MB of exports with icons took 10 seconds, and 200,000 links in one folder took 12.

No real browser was tried.
