people 0 {"id":-3,"first":"Camille","last":"Novak"}
people 1 {"id":-2,"first":"Emma","last":"Wang"}
people 2 {"id":-1,"first":"Diego","last":"Khan"}
people 3 {"id":0,"first":"Malik","last":"Diallo"}
people 4 {"id":1,"first":"Maria","last":"Lopez"}
people 5 {"id":2,"first":"Farah","last":"Fernandez"}
people 6 {"id":3,"first":"Wei","last":"Moreau"}
people 7 {"id":4,"first":"Olga","last":"Haddad"}
people 8 {"id":5,"first":"Rosa","last":"Patel"}
people 9 {"id":6,"first":"Tariq","last":"Silva"}
people 10 {"id":7,"first":"Jamal","last":"Bianchi"}
people 11 {"id":8,"first":"Kofi","last":"Ivanov"}
people 12 {"id":9,"first":"Pablo","last":"Larsen"}
people 13 {"id":10,"first":"Mei","last":"Olsen"}
people 14 {"id":11,"first":"Zoe","last":"Adeyemi"}
people 15 {"id":12,"first":"Ruth","last":"Brown"}
people 16 {"id":13,"first":"Carlos","last":"Singh"}
people 17 {"id":14,"first":"Imani","last":"Cohen"}
people 18 {"id":15,"first":"Grace","last":"Torres"}
people 19 {"id":16,"first":"Anders","last":"Park"}
people 20 {"id":17,"first":"Ines","last":"Castillo"}
people 21 {"id":18,"first":"Hana","last":"Campbell"}
people 22 {"id":19,"first":"Omar","last":"Garcia"}
people 23 {"id":20,"first":"Lucia","last":"Quinn"}
people 24 {"id":21,"first":"Ada","last":"Ahmed"}
people 25 {"id":22,"first":"Elena","last":"Nakamura"}
people 26 {"id":23,"first":"Freya","last":"Murphy"}
people 27 {"id":24,"first":"Kai","last":"Chang"}
people 28 {"id":25,"first":"Henry","last":"Kim"}
people 29 {"id":26,"first":"Alice","last":"Rossi"}
people 30 {"id":27,"first":"Beatriz","last":"Nguyen"}
people 31 {"id":28,"first":"Hassan","last":"Reyes"}
people 32 {"id":29,"first":"Oscar","last":"Abbott"}
people 33 {"id":30,"first":"Amara","last":"Becker"}
people 34 {"id":31,"first":"Lars","last":"Taylor"}
people 35 {"id":32,"first":"Liam","last":"Sato"}
people 36 {"id":33,"first":"Arjun","last":"Schmidt"}
people 37 {"id":34,"first":"Uma","last":"Petrov"}
people 38 {"id":35,"first":"Priya","last":"Okafor"}
people 39 {"id":36,"first":"Theo","last":"Jensen"}
people 40 {"id":37,"first":"Maya","last":"Gupta"}
people 41 {"id":38,"first":"Sam","last":"Kowalski"}
people 42 {"id":39,"first":"Leila","last":"Yilmaz"}
people 43 {"id":40,"first":"Julia","last":"Usman"}
people 44 {"id":41,"first":"Victor","last":"Fischer"}
people 45 {"id":42,"first":"Dara","last":"Alvarez"}
people 46 {"id":43,"first":"James","last":"Smith"}
people 47 {"id":44,"first":"Kenji","last":"Tanaka"}
people 48 {"id":45,"first":"Nadia","last":"Hughes"}
people 49 {"id":46,"first":"Rafael","last":"Andersen"}
people 50 {"id":47,"first":"Anika","last":"Santos"}
people 51 {"id":48,"first":"Sofia","last":"Kaplan"}
people 52 {"id":49,"first":"Ivan","last":"Martin"}
people 53 {"id":50,"first":"Emeka","last":"Mensah"}
people 54 {"id":51,"first":"Mateo","last":"Hansen"}
people 55 {"id":52,"first":"Noah","last":"Dubois"}
people 56 {"id":53,"first":"Daniel","last":"Baker"}
people 57 {"id":54,"first":"Chloe","last":"Jackson"}
people 58 {"id":55,"first":"Aisha","last":"Banerjee"}
people 59 {"id":56,"first":"Chen","last":"Walker"}
people 60 {"id":57,"first":"Yuki","last":"Evans"}
people 61 {"id":58,"first":"Felix","last":"Costa"}
people 62 {"id":59,"first":"Bruno","last":"Zhang"}
people 63 {"id":60,"first":"Nina","last":"Lee"}
plain 0 {"integer":-996833034575339994,"decimal":"-0.233","boolean":null,"date":"5424-08-11","timestamp":"1319-04-02T14:21:20Z","choice":"a","pattern":"#é\"YL-14307342654819392186","uuid":"372bd227-69ca-493a-8c47-4103087ba1e4","first":"Henry","last":"Ivanov","full":"Emma Gupta","email":"victor.jensen97332@example.com"}
plain 1 {"integer":706301332148917673,"decimal":"1.378","boolean":true,"date":"0087-02-21","timestamp":"7884-05-06T18:37:10Z","choice":"é\n\"","pattern":"#é\"OZ-47742233842834580690","uuid":"a91a4749-139d-4def-919c-4b773bb16049","first":"Kofi","last":"Becker","full":"Maya Cohen","email":"emeka.yilmaz09710@example.com"}
plain 2 {"integer":577472999585347013,"decimal":"-0.073","boolean":null,"date":"5118-07-12","timestamp":"7019-12-31T06:22:38Z","choice":"a","pattern":"#é\"WX-86115018474256868319","uuid":"b062eb89-d681-4274-a3cb-e61cd92879d4","first":"Priya","last":"Hughes","full":"Kofi Petrov","email":"chen.nakamura60255@example.org"}
plain 999999999999999998 {"integer":-628608037073369172,"decimal":"-0.056","boolean":null,"date":"4440-02-29","timestamp":"9647-05-12T09:23:33Z","choice":"é\n\"","pattern":"#é\"SQ-19253428054544957538","uuid":"4ccec955-5777-4cfe-9e4f-5eb6360284d4","first":"Lucia","last":"Kowalski","full":"Maria Kim","email":"emeka.nakamura53260@example.com"}
unique 0 {"integer":1813,"decimal":"-34.10","date":"1969-08-15","timestamp":"1969-12-31T01:51:17Z","pattern":"I804","uuid":"9c5ff250-2c3e-4426-b273-83ec176d1d12","full":"Elena Costa","email":"freya.wang57822@example.com"}
unique 1 {"integer":-2015,"decimal":"-61.78","date":null,"timestamp":"1969-12-31T10:56:41Z","pattern":"D462","uuid":"73701faa-ef10-4f85-a754-98738d956dd3","full":"Kenji Rossi","email":"ivan.campbell86032@example.org"}
unique 2 {"integer":-514,"decimal":"-80.08","date":"1965-09-19","timestamp":"1969-12-31T08:35:31Z","pattern":"Z193","uuid":"f07cd776-a8f0-4115-97ed-af00e0e8e87c","full":"Carlos Campbell","email":"nadia.rossi39146@example.org"}
unique 3 {"integer":-900,"decimal":"-66.90","date":"1962-04-06","timestamp":"1970-01-01T04:37:33Z","pattern":"K343","uuid":"d0801bdf-c382-4d5e-ada3-3043d8f63af4","full":"Liam Andersen","email":"daniel.alvarez24626@example.org"}
pairs 0 {"choice":"b","person":"Victor","last":"Fischer","partner":"Camille"}
pairs 1 {"choice":"d","person":"Camille","last":"Novak","partner":"Hassan"}
pairs 2 {"choice":"c","person":"Noah","last":"Dubois","partner":"Noah"}
pairs 3 {"choice":"a","person":"Hassan","last":"Reyes","partner":"Sofia"}
pairs 4 {"choice":"f","person":"Sofia","last":"Kaplan","partner":"Victor"}
links 0 {"id":1,"any":null,"date":null,"grouped":"Camille","last":"Fischer","twin":365292873268964092}
links 1 {"id":2,"any":"olga.fernandez49144@example.net","date":"1975-11-12","grouped":"Camille","last":"Fischer","twin":524685441249895969}
links 2 {"id":3,"any":"farah.wang73771@example.net","date":"1975-09-06","grouped":"Camille","last":"Fischer","twin":554891733302874261}
links 999999999999999997 {"id":999999999999999998,"any":"nina.moreau59563@example.net","date":"1968-04-12","grouped":"Victor","last":"Kaplan","twin":546377962310311439}
links 999999999999999998 {"id":999999999999999999,"any":"leila.yilmaz77974@example.org","date":"1966-12-14","grouped":"Victor","last":"Kaplan","twin":447350982536610806}
