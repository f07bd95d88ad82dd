{"kept":{"game":{"seed":3,"bracelet":{"charms":[{"serial":0,"letter":108},{"serial":4,"letter":114},{"serial":3,"letter":115},{"serial":5,"letter":104},{"serial":6,"letter":119},{"serial":7,"letter":108},{"serial":8,"letter":112},{"serial":9,"letter":111},{"serial":10,"letter":108},{"serial":11,"letter":115},{"serial":12,"letter":101},{"serial":13,"letter":101},{"serial":14,"letter":114},{"serial":15,"letter":116},{"serial":16,"letter":111},{"serial":17,"letter":101},{"serial":18,"letter":112},{"serial":19,"letter":114},{"serial":20,"letter":100},{"serial":1,"letter":111},{"serial":2,"letter":116}]},"finds":[{"word":"lot","age":0},{"word":"toss","age":2},{"word":"pop","age":6},{"word":"loll","age":11},{"word":"epee","age":16}],"is_finished":true},"name":"Strayed","is_gift":false,"arrival":1}}
