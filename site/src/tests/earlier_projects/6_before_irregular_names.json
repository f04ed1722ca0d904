{"stet_version":2,"concordance":{"old_list":{"title":"Ames 1950","species":[{"name":"Bembex alba","author":"","range":[],"drawer":""}],"is_title_typed":false},"revised":{"title":"Bell 2020","species":[{"name":"Bembex alba","author":"","range":[],"drawer":""}],"is_title_typed":false},"synonyms":[],"own_links":[],"marks":[],"accepted_areas":[],"area_list":{"areas":[],"positions":{}},"localities":{"settled":{}},"skips_unchanged":false},"register":{"specimens":{"1":{"number":"1","history":[{"name":"Cf. bembex alba"},{"name":"Bembex alba","basis":"expert","by":"N. Okafor","date":"2027-03-01","source":"Bell 2020"}],"awaits_label":true},"2":{"number":"2","history":[{"name":"?bembex alba"}]},"3":{"number":"3","history":[{"name":"Bembex latreille, 1802"}]},"4":{"number":"4","history":[{"name":"Indet. carabidae"}]},"5":{"number":"5","history":[{"name":"Bembex alba"}]}},"last_rows":{"1":{"place":"","areas":[]},"2":{"place":"","areas":[]},"3":{"place":"","areas":[]},"4":{"place":"","areas":[]},"5":{"place":"","areas":[]}}},"atlas":{"width":1000,"height":1000,"regions":[]},"is_example":false}
