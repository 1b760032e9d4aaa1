{"recent":[{"level":"warm_up","number":2},{"level":"undercard","number":1}],"sheets":{"warm_up-1":{"moves":[{"bits":4},{"bits":1},{"bits":1},{"bits":8},{"bits":1},{"bits":2},{"bits":16}],"victims":[{"bits":12},{"bits":9},{"bits":18},{"bits":20},{"bits":3}]},"undercard-1":{"moves":[{"bits":1},{"bits":31},{"bits":31},{"bits":8},{"bits":2},{"bits":4},{"bits":31},{"bits":16},{"bits":31},{"bits":31},{"bits":2},{"bits":8},{"bits":31},{"bits":31},{"bits":16},{"bits":1},{"bits":31},{"bits":31},{"bits":31}],"victims":[{"bits":30},{"bits":29},{"bits":26},{"bits":23},{"bits":7}]}},"trials":{"undercard-1":{"notes":{"moves":[{"bits":1},{"bits":31},{"bits":31},{"bits":8},{"bits":2},{"bits":4},{"bits":31},{"bits":16},{"bits":8},{"bits":31},{"bits":2},{"bits":8},{"bits":31},{"bits":31},{"bits":16},{"bits":1},{"bits":31},{"bits":31},{"bits":31}],"victims":[{"bits":30},{"bits":29},{"bits":26},{"bits":23},{"bits":7}]},"changed":[{"wrestler":8}]}},"solved":[{"level":"warm_up","number":1}]}