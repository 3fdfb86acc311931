Read 7 links from 2 exports, kept 5, and folded away 2 duplicates.

Folders paired by their contents:
  examples/laptop.html:/Cooking and examples/desktop.html:/Recipes share 2 of 3 links

Folders left out because everything in them moved:
  /Cooking/Baking

Links added:
  javascript:alert(%22hi%22) "Say hi" (2014-09-06) is now in /Bookmarks bar

Duplicates:
  https://Food.example/pie "Apple pie" (2015-12-13) is now in /Cooking
    kept   examples/laptop.html:/Cooking: https://food.example/pie?utm_source=mail "Untitled" (2022-08-08)
    folded examples/desktop.html:/Recipes/Baking: https://Food.example/pie "Apple pie" (2015-12-13)
  https://food.example/soup "Leek soup" (2014-05-13) is now in /Cooking
    kept   examples/laptop.html:/Cooking: https://food.example/soup "Leek soup" (2022-08-08)
    folded examples/desktop.html:/Recipes: https://food.example/soup "Soup" (2014-05-13)
