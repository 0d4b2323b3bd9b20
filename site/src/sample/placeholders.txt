// A name, and then each value that it can have.
// The first is the one for everyday previews.
hero = Ren | up to 6 of A-Z a-z
price = 40 | up to 4 of 0-9
town = Ashby | Willowmere | Little Tillington
item = a Potion | a Phoenix Feather
