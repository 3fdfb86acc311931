<!DOCTYPE NETSCAPE-Bookmark-file-1>
<META HTTP-EQUIV="Content-Type" CONTENT="text/html; charset=UTF-8">
<TITLE>Bookmarks</TITLE>
<H1>Bookmarks</H1>
<DL><p>
    <DT><H3 ADD_DATE="1400000000" PERSONAL_TOOLBAR_FOLDER="true">Bookmarks bar</H3>
    <DL><p>
        <DT><A HREF="https://maps.example/?q=cafe&amp;region=eu" ADD_DATE="1650000000">Cafés nearby</A>
        <DT><A HREF="javascript:alert(%22hi%22)" ADD_DATE="1410000000">Say hi</A>
    </DL><p>
    <DT><H3 ADD_DATE="1400000000">Cooking</H3>
    <DL><p>
        <DT><H3 ADD_DATE="1450000000">Baking</H3>
        <DL><p>
            <DT><A HREF="https://Food.example/pie" ADD_DATE="1450000000">Apple pie</A>
        </DL><p>
        <DT><A HREF="https://food.example/soup" ADD_DATE="1400000000" TAGS="winter">Leek soup</A>
        <DD>Use half the salt.
        <DT><A HREF="https://food.example/bread" ADD_DATE="1670000000">Sourdough</A>
    </DL><p>
</DL><p>
