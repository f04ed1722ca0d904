{"stet_version":2,"concordance":{"old_list":{"title":"Ames 1950","species":[{"name":"Bembex alba","author":"Li","range":[],"drawer":""},{"name":"Cicada rubra","author":"","range":[],"drawer":""},{"name":"Cicada flava","author":"","range":[],"drawer":""},{"name":"Dorcus minor","author":"","range":[],"drawer":""}],"is_title_typed":false},"revised":{"title":"Bell 2020","species":[{"name":"Bembex alba","author":"Li, 1901","range":[],"drawer":"2"},{"name":"Cicada rubra","author":"","range":[],"drawer":""},{"name":"Lucanus minor","author":"","range":[],"drawer":""}],"is_title_typed":false},"synonyms":[{"pair":{"from":"Cicada flava","to":"Cicada rubra"},"is_in_part":false},{"pair":{"from":"Dorcus minor","to":"Lucanus minor"},"is_in_part":false}],"own_links":[],"marks":[{"pair":{"from":"Bembex alba","to":"Bembex alba"},"relation":"equal"},{"pair":{"from":"Cicada rubra","to":"Cicada rubra"},"relation":"narrower"},{"pair":{"from":"Cicada flava","to":"Cicada rubra"},"relation":"narrower"},{"pair":{"from":"Dorcus minor","to":"Lucanus minor"},"relation":"equal"}],"accepted_areas":[],"area_list":{"areas":[],"positions":{}},"localities":{"settled":{}}},"register":{"specimens":{"1":{"number":"1","history":[{"name":"Bembex alba"}],"drawer":"1"},"2":{"number":"2","history":[{"name":"Bembex alba"}],"drawer":"1"},"3":{"number":"3","history":[{"name":"Cicada rubra"}],"drawer":"1"},"4":{"number":"4","history":[{"name":"Cicada flava"}],"drawer":"1"},"5":{"number":"5","history":[{"name":"Dorcus minor"}],"drawer":"1"},"6":{"number":"6","history":[{"name":"Bembex albba"}],"drawer":"1"}},"last_rows":{"1":{"place":"","areas":[],"drawer":"1"},"2":{"place":"","areas":[],"drawer":"1"},"3":{"place":"","areas":[],"drawer":"1"},"4":{"place":"","areas":[],"drawer":"1"},"5":{"place":"","areas":[],"drawer":"1"},"6":{"place":"","areas":[],"drawer":"1"}}},"atlas":{"width":1000,"height":1000,"regions":[]},"is_example":false}
