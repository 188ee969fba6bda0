{"measures":[[2,{"name":"muỗng","english":"","shape":"spoon","color":"steel","story":""}]],"ingredients":[[3,{"name":"nước mắm","english":"fish sauce","density":120}],[5,{"name":"muối","english":"salt","density":120}]],"recipes":[[6,{"name":"Cá kho","english":"","lines":[{"id":1,"words":"hai muỗng canh nước mắm","amount":{"portion":240,"measure":2,"ingredient":3}},{"id":4,"words":"một muỗng cà phê muối","amount":{"portion":120,"measure":2,"ingredient":5}}],"method":""}]],"attempts":[[7,{"recipe":6,"date":"2027-03-01","batch":"full","trials":[{"line":1,"grams":36.00,"tastings":[{"taster":"Ba","verdict":"right","remark":"","is_set_aside":false}]}],"remark":""}]],"weighings":[],"is_example":false,"last_id":7}
