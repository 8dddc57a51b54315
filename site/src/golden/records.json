{"games":1,"best":5.852283477783203,"ledges":[11,12],"listed":[{"number":1,"day":"2027-03-01","ledge":11,"answers":[{"evidence":-181,"truth":"backward","call":"backward"},{"evidence":-84,"truth":"backward","call":"backward"},{"evidence":40,"truth":"forward","call":"forward"},{"evidence":-22,"truth":"backward","call":"backward"},{"evidence":-12,"truth":"backward","call":"backward"},{"evidence":9,"truth":"forward","call":"forward"},{"evidence":-6,"truth":"backward","call":"backward"},{"evidence":4,"truth":"forward","call":"backward"},{"evidence":-8,"truth":"backward","call":"backward"},{"evidence":-6,"truth":"backward","call":"backward"},{"evidence":4,"truth":"forward","call":"backward"},{"evidence":10,"truth":"forward","call":"forward"},{"evidence":-7,"truth":"backward","call":"backward"},{"evidence":5,"truth":"forward","call":"backward"},{"evidence":0,"truth":"forward","call":"backward"},{"evidence":12,"truth":"forward","call":"forward"},{"evidence":8,"truth":"forward","call":"forward"},{"evidence":6,"truth":"forward","call":"forward"},{"evidence":4,"truth":"forward","call":"backward"},{"evidence":0,"truth":"forward","call":"backward"},{"evidence":-8,"truth":"backward","call":"backward"},{"evidence":-6,"truth":"backward","call":"backward"}]}],"unfinished":{"serial":2,"ledge":12,"is_practice":false,"answers":[{"evidence":193,"truth":"forward","call":"backward"},{"evidence":197,"truth":"forward","call":"backward"}]},"last_serial":2,"given_up":[]}