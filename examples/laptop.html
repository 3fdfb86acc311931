<!DOCTYPE NETSCAPE-Bookmark-file-1>
<META HTTP-EQUIV="Content-Type" CONTENT="text/html; charset=UTF-8">
<TITLE>Bookmarks</TITLE>
<H1>Bookmarks</H1>
<DL><p>
    <DT><H3 ADD_DATE="1650000000" PERSONAL_TOOLBAR_FOLDER="true">Bookmarks bar</H3>
    <DL><p>
        <DT><A HREF="https://maps.example/?q=cafe&region=eu" ADD_DATE="1650000000">Cafés nearby</A>
    </DL><p>
    <DT><H3 ADD_DATE="1650000000">Cooking</H3>
    <DL><p>
        <DT><A HREF="https://food.example/pie?utm_source=mail" ADD_DATE="1660000000">Untitled</A>
        <DT><A HREF="https://food.example/soup" ADD_DATE="1660000000">Leek soup</A>
        <DT><A HREF="https://food.example/bread" ADD_DATE="1670000000">Sourdough</A>
    </DL><p>
</DL><p>
