{"family":{"seed":0,"week":1,"members":[{"id":0,"name":"Marula","sex":"female","age_weeks":190,"temper":{"watching":2,"sitting":2,"teaching":3},"skill":80,"voice":0,"condition":"fit"},{"id":1,"name":"Boru","sex":"male","age_weeks":170,"temper":{"watching":4,"sitting":1,"teaching":2},"skill":80,"voice":0,"condition":"fit"},{"id":2,"name":"Tandi","sex":"female","age_weeks":120,"temper":{"watching":5,"sitting":5,"teaching":4},"skill":80,"voice":0,"condition":"fit"},{"id":3,"name":"Kito","sex":"male","age_weeks":100,"temper":{"watching":4,"sitting":2,"teaching":3},"skill":80,"voice":0,"condition":"fit"},{"id":4,"name":"Sabi","sex":"female","age_weeks":70,"temper":{"watching":2,"sitting":4,"teaching":4},"skill":80,"voice":0,"condition":"fit"},{"id":5,"name":"Juba","sex":"male","age_weeks":50,"temper":{"watching":2,"sitting":2,"teaching":1},"skill":80,"voice":0,"condition":"fit"},{"id":6,"name":"Pip","sex":"male","age_weeks":7,"temper":{"watching":5,"sitting":2,"teaching":3},"skill":38,"voice":-2,"parents":{"mother":{"name":"Marula","temper":{"watching":2,"sitting":2,"teaching":3}},"father":{"name":"Boru","temper":{"watching":4,"sitting":1,"teaching":2}}},"condition":"fit"},{"id":7,"name":"Fig","sex":"female","age_weeks":7,"temper":{"watching":5,"sitting":1,"teaching":2},"skill":42,"voice":0,"parents":{"mother":{"name":"Marula","temper":{"watching":2,"sitting":2,"teaching":3}},"father":{"name":"Boru","temper":{"watching":4,"sitting":1,"teaching":2}}},"condition":"fit"},{"id":8,"name":"Bongo","sex":"male","age_weeks":7,"temper":{"watching":1,"sitting":1,"teaching":1},"skill":42,"voice":2,"parents":{"mother":{"name":"Marula","temper":{"watching":2,"sitting":2,"teaching":3}},"father":{"name":"Boru","temper":{"watching":4,"sitting":1,"teaching":2}}},"condition":"fit"},{"id":9,"name":"Dot","sex":"female","age_weeks":1,"temper":{"watching":1,"sitting":2,"teaching":3},"skill":0,"voice":2,"parents":{"mother":{"name":"Marula","temper":{"watching":2,"sitting":2,"teaching":3}},"father":{"name":"Boru","temper":{"watching":4,"sitting":1,"teaching":2}}},"condition":"fit"},{"id":10,"name":"Miko","sex":"male","age_weeks":1,"temper":{"watching":5,"sitting":1,"teaching":1},"skill":0,"voice":2,"parents":{"mother":{"name":"Marula","temper":{"watching":2,"sitting":2,"teaching":3}},"father":{"name":"Boru","temper":{"watching":4,"sitting":1,"teaching":2}}},"condition":"fit"}],"next_id":11,"sites":[{"food":75,"burrow":{"bolt_holes":0,"nursery":0,"chamber":0},"stumps":[]},{"food":80,"burrow":{"bolt_holes":0,"nursery":0,"chamber":0},"stumps":[]},{"food":70,"burrow":{"bolt_holes":0,"nursery":0,"chamber":0},"stumps":[]},{"food":55,"burrow":{"bolt_holes":0,"nursery":0,"chamber":0},"stumps":[]}],"last_ground":"dunes","work":3,"news":[],"records":[]},"plan":{"ground":"dunes","site":{"food":75,"burrow":{"bolt_holes":0,"nursery":0,"chamber":0},"stumps":[]},"work_left":2,"as_found":{"food":75,"burrow":{"bolt_holes":0,"nursery":0,"chamber":0},"stumps":[]},"budget":3,"recordings":[{"pup_id":8,"weeks":7,"start_hour":4}]},"minutes":361}
