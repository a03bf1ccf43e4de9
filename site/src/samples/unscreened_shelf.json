{"notebooks":{"ihehradepahaprapediavhihevhihvadadepdepehpipakehadepehhihpipakevhihahapdiavraehavadarapeiheh":{"pencil":{"entries":[],"marks":[]},"questions":[{"first":{"from":0,"to":3}}],"readings_shown":[],"shards":[]},"sesoodednuhonuhotoosoodododedosostoososeso":{"pencil":{"entries":[],"marks":[]},"questions":[{"first":{"from":0,"to":4}}],"readings_shown":[],"shards":[]}},"last_played":562,"last_quarried":562}
