# Notes

## Rules that must always hold
1. I lose no link, and get none twice: every distinct address appears exactly once in the result, with the earliest date that any of my exports recorded for it.
2. Two different pages are never taken for one: only listed tracking parameters are ignored, and two bookmarklets with different code stay two.
3. Reading the result back gives the folder tree that was planned.
4. A merge that exits with 0 has told me of every duplicate that it folded away, every keyword and feed that it dropped, and every export that ends with a list open or has no list. With `--keep-first`, it has listed each address that the first export lacks once, under "Links added", with the folder that it's really in.
5. My exports are never changed. The one exception is the message about a wrong command line, which goes into an export if I send standard error there.
6. No word of a link's description is lost, or joined to one from another line. The exceptions are under Descriptions below: a description ends at a tag that could be the export's own, and an export with no `<DT>`s can give one to the wrong link.
7. Merging a result again with its own exports, in any order, changes no link's description.
8. A link that any export has outside the trash is saved outside it, unless `--keep-first` keeps it there.
9. With `--keep-first`, my links, which are the first export's, always keep their folders, whatever the other exports have. Without `--sort`, they keep their order too.
10. `--sort` changes nothing but order. The saved file has the same folders and links, with the same homes, titles, dates and other details, and the report is the same, word for word.

## Other rules

### Reading an export
- A file has to have the bookmark doctype or a DL list, so an empty one is refused. Missing and extra list tags are tolerated, so a file that's cut off between two tags is read as far as it goes. A `</DL>` with no list open closes nothing.
- A tag that's cut off or has a stray quote could hide a link, so the run stops, names its line and saves nothing. That includes a value with no quotes around it that has a `<` or a quote, and a quoted value that has one of the format's own tags (A, H3, DL, DT or DD). A `javascript:` or `data:` address on one line may have those, except for a row (`<DT><A` or `<DT><H3`) with no `<DL>` before it in the address.
- A garbled tag stops the run too: an HREF on anything but A, LINK or BASE, an HREF with no value or with two, and an A that has other attributes than NAME and ID but no HREF or FEEDURL. So does an unescaped `>` in text, after `href=` or in an anchor with no HREF.
- A comment with one of those tags in it stops the run in the same way, even if a link was commented out on purpose, since a `<!--` in a title looks the same.
- If a file has more `<A` tags than html.parser found, for any other reason, the run stops too, but names no line. The count allows for the tags in bookmarklets' code, even escaped ones.
- An export with a byte-order mark is read as that says, in UTF-8 or UTF-16. Any other is read as UTF-8, or else in the encoding of its first `<meta charset>`, if Python knows that name. A name that browsers take for a larger Windows encoding means that one, so ISO-8859-1 means Windows-1252. No encoding is guessed. The output is UTF-8.
- A live bookmark with no site becomes a link to its feed. An anchor with neither isn't a link, and its title and description are dropped. Separators are dropped. So is markup inside a title, apart from the tags that cut it short, and runs of spaces in a title become one.
- A date that's missing, zero, negative or not a number counts as unknown. One that would be after the year 5138 is taken to be in milliseconds or microseconds.

### Addresses
- Two `javascript:` addresses, with the scheme in any case, are one if their code is the same after decoding percent-escapes once. A stray `%` stands for itself.
- `http` and `https`, `www.`, a trailing slash, a fragment and the order of parameters all make a different address.
- A web address that a browser would have to repair has to match exactly: one with no host, or with a backslash, a tab or a line break before its query.
- A tracking parameter's name has to match in case. One whose value has a semicolon isn't ignored, since another parameter may follow that.

### Folders
- Folder names are compared without regard to case, and two folders of one name in one place become one, even within an export. So do two toolbars. Even with `--keep-first`, their items are then in the order that they were read.
- PERSONAL_TOOLBAR_FOLDER and UNFILED_BOOKMARKS_FOLDER only mark a folder if their value is `true`, and one with both is a toolbar. A folder for unfiled links is a catch-all, whatever its name.
- The trash is any folder called "Trash", in any case, at any depth and with any mark, and everything inside it. No other name is known, so "Bin" or "Papierkorb" is an ordinary folder.
- No folder in the trash is paired by its contents, or becomes one with a folder outside it. If two such folders are both marked as the toolbar, or for unfiled links, each is saved with its mark.
- The links in a folder's trash count when that folder is paired. So Home, with three of an older Recipes' four links in Home/Trash, is paired with Recipes, and all four are saved in Home.
- Subfolders of one name under a renamed parent become one, unless one of them is paired elsewhere. If that would put two folders of one export together, the name wins and the pair is withdrawn.
- Folders are compared both with and without their subfolders. Alike folders of the same name are paired first, even if another pair has a larger fraction of its links in common. The fraction decides among those, and among the rest. The report lists every pair with its counts. Catch-all folders are never paired by contents. src/roles.stet lists their names, which are in English.
- A folder that the merge empties is left out and named in the report. One that was empty in every export that has it stays.

### Titles
- src/titles.stet lists the placeholder titles, which are in English.
- A title counts as an address if it's the link's own, or has a dot and is the start of it, as a browser shows it.
- So does any other address, since a redirect leaves such titles. That's a title that begins with a scheme and `://` and has no plain space, or one that has no space of any kind and begins with `www.`, or with the link's own host (less any `www.`) and then `/`. Case doesn't matter. So "Node.js/Express" is a real title, and so is "other.example/pie" for a link to another site.
- That host has no user or port, and is compared as it's written: "münchen.de" isn't `xn--mnchen-3ya.de`.

### Descriptions
- A description runs to the next `<DT>`, to a list of bookmarks or the end of one, or to a `</DD>` with no `<DD>` next, and any words after that are lost. A link's description may have a DL of its own, whose terms begin with words. So in an export with no `<DT>`s, the links after an unclosed description are taken to be in it, along with their descriptions.
- An unescaped anchor in a description keeps its words there, and is a bookmark too. An `<h3>` is a folder. In a folder's description either one also ends the folder, whose contents then move up a level or go to the new folder. An `<h3>` that has a list of bookmarks isn't a part of the description.
- Descriptions are saved as plain lines. `<br>`, CR, LF and CR LF are each one line break. A rule, a paragraph, a list item, a table's cell, any other block or a second `<DD>` starts a line, and adds no blank one. Spaces and blank lines next to a block's tag are dropped, and others are kept.
- The descriptions of all copies of a link, or of a folder that's saved, are pooled. One is left out if one other copy's, earlier or later, has all of it as whole lines in a row. Of equal ones, the first stays.

### Keywords, feeds and other attributes
- A link keeps its first keyword (SHORTCUTURL) that isn't empty. If any copy with that keyword has `%s` or `%S` in its address, the first such spelling is saved, even with tracking or in a bookmarklet. The link gets the first nonempty POST_DATA of the copies with that keyword, or none.
- Live bookmarks for one site are one link. It keeps the first nonempty FEEDURL of the copies that have its saved title, or else the first of all.
- The report lists each different keyword or feed that a link loses, once, under "Keywords dropped" or "Feeds dropped", with the address as it's saved. They're compared exactly. A tag with several SHORTCUTURLs has several keywords, and one with several FEEDURLs has several feeds. A SHORTCUTURL on a folder, or on an anchor with no address, isn't a keyword, and the report doesn't mention dropping it.
- An attribute with no rule of its own, such as an icon, keeps its first value that isn't empty. So does the POST_DATA of a link that has no keyword. If one tag gives such an attribute twice, only the first counts.
- A folder's tags are pooled too, and it keeps its earliest date.

### The report and messages
- The report's dates are in UTC. It's printed after the output is saved, and if printing fails, the output stays and the exit code is 1.
- Standard output is refused as the output or an export under any name, even if it's a pipe or a device. So `--out /dev/stdout` is refused.
- If standard error is an export, as with `>> export 2>&1`, no message is printed, unless the command line is wrong. The exit code and the report are as they would have been.

### With `--keep-first`
- The first export's own marks say which of its folders is the toolbar, or is for unfiled links, when its links' places and titles are chosen. A mark from another export is still saved on the merged folder, and then no added link follows the rest into it.
- Of the first export's copies of a link, those in the trash lose, then one directly on the toolbar wins, and otherwise the rule for homes chooses, judged by that export alone. The first wins a tie. So a link that it only has in the trash stays there.
- The link has that copy's title. One that's empty, a placeholder or an address gives way to the most useful of all the copies' titles, except directly on the toolbar.
- Links follow the rest from a merged folder that the first export doesn't have. If at least two, and more than half, of the addresses that any export has directly in it are my links and stay directly in one folder, the links that would be added to it go there instead. Neither folder may be the toolbar, a catch-all, the top level or in the trash, and subfolders don't move. The report lists these under "Folders whose links followed the rest".
- An added link that follows the rest is ordered by its copy in the folder that it left, and Duplicates marks that copy `kept`.
- A line under "Links added" names the first of my links that the added one looks like, ignoring `http` or `https`, one leading `www.` and one final `/`. They're still two links.
- Addresses are compared for looking alike after their spelling has been evened out, so `WWW.` counts as `www.`, and `/a/.` ends with a slash. One that a browser would have to repair looks like no other. A port is only ignored if it's the default for that address's own scheme, so `http://x.org:443/` doesn't look like `https://x.org/`.

### With `--sort`
- The sort goes by the saved titles, and by the folder that's marked as the toolbar in the saved file, at any depth. That holds with `--keep-first`, even if another export gave the title or the mark. A folder that's only named "Bookmarks bar" is sorted.
- Titles are compared just as folder names are. So "ß" counts as "ss", an accented letter is the same whether it was typed as one character or two, and spaces of any kind at either end are ignored. A title of nothing but spaces is no title.
- A title comes before a longer one that starts with it. Items whose titles tie stay in the order that they'd have had. The top level is sorted as a folder is.
- The folders on the toolbar are sorted inside, and the toolbar itself is placed by its title.
- With `--keep-first` too, what's added is sorted in among my own items.
