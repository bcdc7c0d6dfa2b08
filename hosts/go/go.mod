module trips

go 1.22
