{"recent":[{"level":"warm_up","number":2},{"level":"title_night","number":1}],"sheets":{"title_night-1":{"moves":[{"bits":31},{"bits":2},{"bits":31},{"bits":31},{"bits":31},{"bits":31},{"bits":31},{"bits":31},{"bits":31},{"bits":1},{"bits":31},{"bits":31},{"bits":31},{"bits":31},{"bits":31},{"bits":31},{"bits":31},{"bits":31},{"bits":31},{"bits":8},{"bits":30},{"bits":4},{"bits":4},{"bits":31},{"bits":31},{"bits":31},{"bits":31},{"bits":31},{"bits":31},{"bits":8},{"bits":31},{"bits":4},{"bits":31},{"bits":16},{"bits":8},{"bits":16},{"bits":2}],"victims":[{"bits":30},{"bits":29},{"bits":19},{"bits":22},{"bits":15}]},"warm_up-1":{"moves":[{"bits":4},{"bits":1},{"bits":1},{"bits":8},{"bits":1},{"bits":2},{"bits":16}],"victims":[{"bits":12},{"bits":9},{"bits":18},{"bits":20},{"bits":3}]}},"solved":[{"level":"warm_up","number":1}]}
