
3757892441 6223 13 2 3615
