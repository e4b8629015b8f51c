{"family":{"seed":0,"week":2,"members":[{"id":0,"name":"Marula","sex":"female","age_weeks":191,"temper":{"watching":2,"sitting":2,"teaching":3},"skill":81,"voice":0,"condition":"fit"},{"id":1,"name":"Boru","sex":"male","age_weeks":171,"temper":{"watching":4,"sitting":1,"teaching":2},"skill":81,"voice":0,"condition":"fit"},{"id":2,"name":"Tandi","sex":"female","age_weeks":121,"temper":{"watching":5,"sitting":5,"teaching":4},"skill":81,"voice":0,"condition":"worn_out"},{"id":3,"name":"Kito","sex":"male","age_weeks":101,"temper":{"watching":4,"sitting":2,"teaching":3},"skill":81,"voice":0,"condition":"fit"},{"id":4,"name":"Sabi","sex":"female","age_weeks":71,"temper":{"watching":2,"sitting":4,"teaching":4},"skill":81,"voice":0,"condition":"limping"},{"id":5,"name":"Juba","sex":"male","age_weeks":51,"temper":{"watching":2,"sitting":2,"teaching":1},"skill":81,"voice":0,"condition":"fit"},{"id":6,"name":"Pip","sex":"male","age_weeks":8,"temper":{"watching":5,"sitting":2,"teaching":3},"skill":38,"voice":-2,"parents":{"mother":{"name":"Marula","temper":{"watching":2,"sitting":2,"teaching":3}},"father":{"name":"Boru","temper":{"watching":4,"sitting":1,"teaching":2}}},"condition":"fit"},{"id":7,"name":"Fig","sex":"female","age_weeks":8,"temper":{"watching":5,"sitting":1,"teaching":2},"skill":54,"voice":0,"parents":{"mother":{"name":"Marula","temper":{"watching":2,"sitting":2,"teaching":3}},"father":{"name":"Boru","temper":{"watching":4,"sitting":1,"teaching":2}}},"condition":"fit"},{"id":8,"name":"Bongo","sex":"male","age_weeks":8,"temper":{"watching":1,"sitting":1,"teaching":1},"skill":51,"voice":2,"parents":{"mother":{"name":"Marula","temper":{"watching":2,"sitting":2,"teaching":3}},"father":{"name":"Boru","temper":{"watching":4,"sitting":1,"teaching":2}}},"condition":"fit"},{"id":9,"name":"Dot","sex":"female","age_weeks":2,"temper":{"watching":1,"sitting":2,"teaching":3},"skill":0,"voice":2,"parents":{"mother":{"name":"Marula","temper":{"watching":2,"sitting":2,"teaching":3}},"father":{"name":"Boru","temper":{"watching":4,"sitting":1,"teaching":2}}},"condition":"fit"},{"id":10,"name":"Miko","sex":"male","age_weeks":2,"temper":{"watching":5,"sitting":1,"teaching":1},"skill":0,"voice":2,"parents":{"mother":{"name":"Marula","temper":{"watching":2,"sitting":2,"teaching":3}},"father":{"name":"Boru","temper":{"watching":4,"sitting":1,"teaching":2}}},"condition":"fit"}],"next_id":11,"sites":[{"food":57,"burrow":{"bolt_holes":0,"nursery":0,"chamber":0},"stumps":[]},{"food":92,"burrow":{"bolt_holes":0,"nursery":0,"chamber":0},"stumps":[]},{"food":82,"burrow":{"bolt_holes":0,"nursery":0,"chamber":0},"stumps":[]},{"food":55,"burrow":{"bolt_holes":0,"nursery":0,"chamber":0},"stumps":[]}],"last_ground":"dunes","work":5,"rained_on":"pan","prowled":"grove","news":[],"records":[{"week":1,"ground":"dunes","gaps":[{"start":0,"end":14},{"start":158,"end":184},{"start":227,"end":230},{"start":271,"end":278}],"overworked":["Tandi","Sabi"],"hurt":["Sabi"],"lost":[],"lessons":18}]},"plan":{"ground":"dunes","site":{"food":57,"burrow":{"bolt_holes":0,"nursery":0,"chamber":0},"stumps":[]},"work_left":5,"as_found":{"food":57,"burrow":{"bolt_holes":0,"nursery":0,"chamber":0},"stumps":[]},"budget":5,"recordings":[]},"minutes":0}
