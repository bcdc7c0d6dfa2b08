// Sorts a search's itineraries into layers of unbeaten trade-offs, and picks a varied first page.
