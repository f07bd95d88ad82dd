{"seed":3,"bracelet":{"charms":[{"serial":0,"letter":108},{"serial":4,"letter":114},{"serial":3,"letter":115},{"serial":1,"letter":111},{"serial":2,"letter":116}]},"finds":[{"word":"lot","age":0},{"word":"toss","age":2}],"offers":[104,97,101],"first_offers":[[0,[115,97,105]],[1,[112,114,101]]],"is_finished":false}
