<!DOCTYPE NETSCAPE-Bookmark-file-1>
<META HTTP-EQUIV="Content-Type" CONTENT="text/html; charset=UTF-8">
<TITLE>Bookmarks</TITLE>
<H1>Bookmarks Menu</H1>

<DL><p>
    <DT><H3 ADD_DATE="1400000000">Recipes</H3>
    <DL><p>
        <DT><A HREF="https://food.example/soup" ADD_DATE="1400000000" TAGS="winter">Soup</A>
        <DD>Use half the salt.
        <DT><H3 ADD_DATE="1450000000">Baking</H3>
        <DL><p>
            <DT><A HREF="https://Food.example/pie" ADD_DATE="1450000000">Apple pie</A>
        </DL><p>
    </DL><p>
    <HR>    <DT><H3 ADD_DATE="1400000000" PERSONAL_TOOLBAR_FOLDER="true">Bookmarks Toolbar</H3>
    <DL><p>
        <DT><A HREF="javascript:alert(%22hi%22)" ADD_DATE="1410000000">Say hi</A>
    </DL><p>
</DL>
