{"seed":7,"bracelet":{"charms":[{"serial":0,"letter":110},{"serial":1,"letter":111},{"serial":2,"letter":116},{"serial":19,"letter":101},{"serial":14,"letter":115},{"serial":20,"letter":105},{"serial":18,"letter":114},{"serial":6,"letter":101},{"serial":13,"letter":112},{"serial":7,"letter":109},{"serial":5,"letter":97},{"serial":15,"letter":100},{"serial":4,"letter":115},{"serial":12,"letter":107},{"serial":11,"letter":101},{"serial":8,"letter":100},{"serial":3,"letter":101},{"serial":17,"letter":98},{"serial":10,"letter":114},{"serial":16,"letter":97},{"serial":9,"letter":98}]},"finds":[{"word":"noon","age":0},{"word":"net","age":1},{"word":"nest","age":2},{"word":"assess","age":3},{"word":"assesses","age":4},{"word":"amass","age":5},{"word":"deed","age":6},{"word":"bed","age":7},{"word":"bred","age":8},{"word":"amassed","age":9},{"word":"ask","age":10},{"word":"amp","age":11},{"word":"asked","age":12},{"word":"add","age":13},{"word":"adds","age":14},{"word":"baa","age":15},{"word":"bar","age":16},{"word":"barb","age":17},{"word":"barbed","age":18}],"is_finished":false}
