{"family":{"seed":7,"week":7,"members":[{"id":0,"name":"Marula","sex":"female","age_weeks":196,"temper":{"watching":2,"sitting":2,"teaching":3},"skill":86,"voice":0,"condition":"fit"},{"id":1,"name":"Boru","sex":"male","age_weeks":176,"temper":{"watching":4,"sitting":1,"teaching":2},"skill":86,"voice":0,"condition":"fit"},{"id":2,"name":"Tandi","sex":"female","age_weeks":126,"temper":{"watching":5,"sitting":5,"teaching":4},"skill":86,"voice":0,"condition":"worn_out"},{"id":3,"name":"Kito","sex":"male","age_weeks":106,"temper":{"watching":4,"sitting":2,"teaching":3},"skill":86,"voice":0,"condition":"fit"},{"id":4,"name":"Sabi","sex":"female","age_weeks":76,"temper":{"watching":2,"sitting":4,"teaching":4},"skill":86,"voice":0,"condition":"fit"},{"id":5,"name":"Juba","sex":"male","age_weeks":56,"temper":{"watching":2,"sitting":2,"teaching":1},"skill":86,"voice":0,"condition":"fit"},{"id":6,"name":"Pip","sex":"male","age_weeks":13,"temper":{"watching":3,"sitting":2,"teaching":3},"skill":83,"voice":-2,"parents":{"mother":{"name":"Marula","temper":{"watching":2,"sitting":2,"teaching":3}},"father":{"name":"Boru","temper":{"watching":4,"sitting":1,"teaching":2}}},"condition":"limping"},{"id":8,"name":"Bongo","sex":"male","age_weeks":13,"temper":{"watching":2,"sitting":2,"teaching":2},"skill":95,"voice":2,"parents":{"mother":{"name":"Marula","temper":{"watching":2,"sitting":2,"teaching":3}},"father":{"name":"Boru","temper":{"watching":4,"sitting":1,"teaching":2}}},"condition":"fit"},{"id":9,"name":"Dot","sex":"female","age_weeks":7,"temper":{"watching":5,"sitting":3,"teaching":2},"skill":46,"voice":0,"parents":{"mother":{"name":"Marula","temper":{"watching":2,"sitting":2,"teaching":3}},"father":{"name":"Boru","temper":{"watching":4,"sitting":1,"teaching":2}}},"condition":"fit"},{"id":10,"name":"Miko","sex":"male","age_weeks":7,"temper":{"watching":2,"sitting":1,"teaching":3},"skill":50,"voice":2,"parents":{"mother":{"name":"Marula","temper":{"watching":2,"sitting":2,"teaching":3}},"father":{"name":"Boru","temper":{"watching":4,"sitting":1,"teaching":2}}},"condition":"fit"},{"id":11,"name":"Zuri","sex":"female","age_weeks":1,"temper":{"watching":4,"sitting":2,"teaching":3},"skill":0,"voice":1,"parents":{"mother":{"name":"Tandi","temper":{"watching":5,"sitting":5,"teaching":4}},"father":{"name":"Whiskers","temper":{"watching":3,"sitting":1,"teaching":5}}},"condition":"fit"},{"id":12,"name":"Tau","sex":"male","age_weeks":1,"temper":{"watching":5,"sitting":1,"teaching":4},"skill":0,"voice":0,"parents":{"mother":{"name":"Tandi","temper":{"watching":5,"sitting":5,"teaching":4}},"father":{"name":"Whiskers","temper":{"watching":3,"sitting":1,"teaching":5}}},"condition":"fit"},{"id":13,"name":"Lulu","sex":"female","age_weeks":1,"temper":{"watching":5,"sitting":4,"teaching":5},"skill":0,"voice":-1,"parents":{"mother":{"name":"Tandi","temper":{"watching":5,"sitting":5,"teaching":4}},"father":{"name":"Whiskers","temper":{"watching":3,"sitting":1,"teaching":5}}},"condition":"fit"}],"next_id":14,"sites":[{"food":71,"burrow":{"bolt_holes":0,"nursery":2,"chamber":0},"stumps":[]},{"food":82,"burrow":{"bolt_holes":0,"nursery":2,"chamber":0},"stumps":[]},{"food":61,"burrow":{"bolt_holes":0,"nursery":2,"chamber":0},"stumps":[]},{"food":55,"burrow":{"bolt_holes":0,"nursery":0,"chamber":0},"stumps":[]}],"last_ground":"grove","work":13,"prowled":"pan","news":[],"records":[{"week":1,"ground":"dunes","gaps":[{"start":0,"end":26},{"start":292,"end":322},{"start":478,"end":516},{"start":685,"end":718}],"overworked":["Tandi","Sabi"],"hurt":["Juba"],"lost":[],"lessons":21},{"week":2,"ground":"riverbed","gaps":[{"start":0,"end":10},{"start":95,"end":109},{"start":242,"end":264},{"start":378,"end":393},{"start":578,"end":587},{"start":633,"end":641}],"overworked":[],"hurt":["Tandi","Sabi"],"lost":[],"lessons":18},{"week":3,"ground":"grove","gaps":[{"start":42,"end":66},{"start":109,"end":143},{"start":304,"end":306}],"overworked":[],"hurt":[],"lost":[],"lessons":30},{"week":4,"ground":"dunes","gaps":[{"start":0,"end":25},{"start":275,"end":278},{"start":322,"end":329}],"overworked":[],"hurt":[],"lost":[],"lessons":32},{"week":5,"ground":"riverbed","gaps":[{"start":0,"end":22},{"start":67,"end":68}],"overworked":[],"hurt":[],"lost":["Fig"],"lessons":29},{"week":6,"ground":"grove","gaps":[{"start":0,"end":23}],"overworked":["Tandi"],"hurt":["Pip"],"lost":[],"lessons":13}]},"plan":{"ground":"grove","site":{"food":61,"burrow":{"bolt_holes":0,"nursery":2,"chamber":0},"stumps":[1]},"work_left":12,"as_found":{"food":61,"burrow":{"bolt_holes":0,"nursery":2,"chamber":0},"stumps":[]},"budget":13},"minutes":301}
