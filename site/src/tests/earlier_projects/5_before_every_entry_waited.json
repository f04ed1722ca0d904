{"stet_version":2,"concordance":{"old_list":{"title":"Ames 1950","species":[{"name":"Bembex alba","author":"","range":[],"drawer":""}],"is_title_typed":false},"revised":{"title":"Bell 2020","species":[{"name":"Bembex alba","author":"","range":["Scotland"],"drawer":""},{"name":"Bembex nigra","author":"","range":["Fife","Kent"],"drawer":""}],"is_title_typed":false},"synonyms":[{"pair":{"from":"Bembex alba","to":"Bembex nigra"},"is_in_part":true}],"own_links":[],"marks":[{"pair":{"from":"Bembex alba","to":"Bembex alba"},"relation":"broader"},{"pair":{"from":"Bembex alba","to":"Bembex nigra"},"relation":"broader"}],"accepted_areas":[],"area_list":{"areas":[],"positions":{}},"localities":{"settled":{}},"skips_unchanged":false},"register":{"specimens":{"1":{"number":"1","history":[{"name":"Bembex alba"},{"name":"Bembex nigra","basis":"range","date":"2027-03-01","source":"Bell 2020"}],"areas":["Fife"]},"2":{"number":"2","history":[{"name":"Bembex alba"},{"name":"Bembex alba","basis":"range","date":"2027-03-01","source":"Bell 2020"}],"areas":["Scotland"]},"3":{"number":"3","history":[{"name":"Bembex alba"},{"name":"Bembex nigra","basis":"range","date":"2027-03-01","source":"Bell 2020"}],"areas":["Kent"]},"4":{"number":"4","history":[{"name":"Bembex alba"}],"areas":["Argyll"]},"5":{"number":"5","history":[{"name":"Bembex alba"}],"areas":["Fifeshire"]},"6":{"number":"6","history":[{"name":"Bembex alba"}],"areas":["England"]}},"last_rows":{"1":{"place":"","areas":["Fife"]},"2":{"place":"","areas":["Scotland"]},"3":{"place":"","areas":["Kent"]},"4":{"place":"","areas":["Argyll"]},"5":{"place":"","areas":["Fifeshire"]},"6":{"place":"","areas":["England"]}}},"atlas":{"width":1000,"height":1000,"regions":[]},"is_example":false}
