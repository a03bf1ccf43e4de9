{"notebooks":{"lukirtalutalukirmestamestaonketalutaluonkelu":{"pencil":{"entries":[{"word":"lu","pigment":0}],"marks":[5]},"questions":[{"first":{"from":0,"to":2}},{"first":{"from":0,"to":2},"second":{"from":3,"to":5}}],"readings_shown":[],"shards":["lu"]},"ozotuntunozorehtunruteeruteeteozotunozteoreh":{"pencil":{"entries":[{"word":"ozo","pigment":0},{"word":"tun","pigment":1},{"word":"tunoz","pigment":2},{"word":"oreh","pigment":3},{"word":"rutee","pigment":4},{"word":"te","pigment":5}],"marks":[]},"questions":[],"readings_shown":[["ozo","tun","tunoz","oreh","tun","rutee","rutee","te","ozo","tunoz","te","oreh"]],"shards":["ozo","tun","tunoz","oreh","rutee","te"]}},"last_played":9,"last_quarried":9}
