{"ledger":{"borrower":"","museums":[[1,{"code":"FEN","name":"Fen Museum","curator":"","address":"","box_size":24}]],"loans":[[2,{"museum":1,"terms":{"number":"7","due":"2027-05-01","permission":""}}]],"lots":[[3,{"owner":1,"loan":2,"entry":{"label":"Undet. carabidae","details":"","borrowed":12},"specimens":[{"name":"Undet. carabidae","status":"ordinary","note":"","fate":"returned","settled_by":5},{"name":"Undet. carabidae","status":"ordinary","note":"","fate":"returned","settled_by":5},{"name":"Undet. carabidae","status":"ordinary","note":"","fate":"returned","settled_by":5},{"name":"Undet. carabidae","status":"ordinary","note":"","fate":"returned","settled_by":5},{"name":"Undet. carabidae","status":"ordinary","note":"","fate":"held"},{"name":"Undet. carabidae","status":"ordinary","note":"","fate":"held"},{"name":"Undet. carabidae","status":"ordinary","note":"","fate":"held"},{"name":"Undet. carabidae","status":"ordinary","note":"","fate":"held"},{"name":"Undet. carabidae","status":"ordinary","note":"","fate":"held"},{"name":"Undet. carabidae","status":"ordinary","note":"","fate":"held"},{"name":"Undet. carabidae","status":"ordinary","note":"","fate":"held"},{"name":"Undet. carabidae","status":"ordinary","note":"","fate":"held"}]}],[4,{"owner":1,"loan":2,"entry":{"label":"Cf. agra lucens","details":"","borrowed":1},"specimens":[{"name":"Cf. agra lucens","status":"ordinary","note":"","fate":"held"}]}]],"shipments":[[5,{"museum":1,"sent_on":"2027-03-01","tracking":"","list":{"museum":{"code":"FEN","name":"Fen Museum","curator":"","address":"","box_size":24},"borrower":"","boxes":[{"lines":[{"item":{"lot":3,"specimen":{"name":"Undet. carabidae","status":"ordinary","note":"","fate":"returned"}},"count":4}]}],"species":[{"item":{"name":"Undet. carabidae","status":"ordinary","note":"","fate":"held"},"count":4}],"loans":[[2,{"number":"7","due":"2027-05-01","permission":""}]],"accounts":[{"lot":3,"loan":2,"entry":{"label":"Undet. carabidae","details":"","borrowed":12},"tally":{"sent":0,"packed":4,"kept":0,"held":8},"returned_as":[{"item":{"name":"Undet. carabidae","status":"ordinary","note":"","fate":"held"},"count":4}],"newly_kept":[]},{"lot":4,"loan":2,"entry":{"label":"Cf. agra lucens","details":"","borrowed":1},"tally":{"sent":0,"packed":0,"kept":0,"held":1},"returned_as":[],"newly_kept":[]}]}}]],"next_id":6},"is_example":false}
