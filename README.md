# Trips Worth Showing First

A library for a Go search service. It rearranges itineraries in place into layers of unbeaten
trade-offs, and picks a varied first page.
