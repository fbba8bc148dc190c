Street,From,To,Precinct,Polling place,Ward,Council district,State house,State senate,County,School zone,School district,Fire district,Water board
Alder St,1,99,101,Library,1,A,41,14,Marlow,Adams,North,West,Upper
Alder St,101,199,101,Library,1,A,41,14,Marlow,Adams,North,West,Upper
Alder St,201,299,102,Library,1,A,41,14,Marlow,Adams,North,West,Upper
Alder St,301,399,102,Library,1,A,41,14,Marlow,Adams,North,West,Upper
Alder St,401,499,103,Armory,2,B,42,14,Marlow,Adams,North,West,Middle
Alder St,501,599,103,Armory,2,B,42,14,Marlow,Adams,North,West,Middle
Alder St,601,699,104,Armory,2,B,42,14,Marlow,Adams,North,East,Middle
Alder St,701,799,104,Armory,2,B,42,14,Marlow,Adams,North,East,Middle
Alder St,801,899,105,Grange,3,C,43,15,Marlow,Adams,North,East,Lower
Alder St,901,999,105,Grange,3,C,43,15,Marlow,Adams,North,East,Lower
Alder St,1001,1099,106,Grange,3,C,43,15,Marlow,Adams,North,East,Lower
Alder St,1101,1199,106,Grange,3,C,43,15,Marlow,Adams,North,East,Lower
Birch St,1,99,101,Library,1,A,41,14,Marlow,Adams,North,West,Upper
Birch St,101,199,101,Library,1,A,41,14,Marlow,Adams,North,West,Upper
Birch St,201,299,102,Library,1,A,41,14,Marlow,Adams,North,West,Upper
Birch St,301,399,102,Library,1,A,41,14,Marlow,Adams,North,West,Middle
Birch St,401,499,103,Armory,2,B,42,14,Marlow,Adams,North,West,Middle
Birch St,501,599,103,Armory,2,B,42,14,Marlow,Adams,North,West,Middle
Birch St,601,699,104,Armory,2,B,42,14,Marlow,Adams,North,East,Middle
Birch St,701,799,104,Armory,2,B,42,14,Marlow,Adams,North,East,Lower
Birch St,801,899,105,Grange,3,C,43,15,Marlow,Adams,North,East,Lower
Birch St,901,999,105,Grange,3,C,43,15,Marlow,Adams,North,East,Lower
Birch St,1001,1099,106,Grange,3,C,43,15,Marlow,Adams,North,East,Lower
Birch St,1101,1199,106,Grange,3,C,43,15,Marlow,Adams,North,East,Upper
Cedar St,1,99,101,Library,1,A,41,14,Marlow,Adams,North,West,Upper
Cedar St,101,199,101,Library,1,A,41,14,Marlow,Adams,North,West,Upper
Cedar St,201,299,102,Library,1,A,41,14,Marlow,Adams,North,West,Middle
Cedar St,301,399,102,Library,1,A,41,14,Marlow,Adams,North,West,Middle
Cedar St,401,499,103,Armory,2,B,42,14,Marlow,Brook,North,West,Middle
Cedar St,501,599,103,Armory,2,B,42,14,Marlow,Brook,North,West,Middle
Cedar St,601,699,104,Armory,2,B,42,14,Marlow,Adams,North,East,Lower
Cedar St,701,799,104,Armory,2,B,42,14,Marlow,Adams,North,East,Lower
Cedar St,801,899,105,Grange,3,C,43,15,Marlow,Adams,North,East,Lower
Cedar St,901,999,105,Grange,3,C,43,15,Marlow,Adams,North,East,Lower
Cedar St,1001,1099,106,Grange,3,C,43,15,Marlow,Adams,North,East,Upper
Cedar St,1101,1199,106,Grange,3,C,43,15,Marlow,Adams,North,East,Upper
Dogwood St,1,99,107,Museum,1,A,41,14,Marlow,Brook,North,West,Upper
Dogwood St,101,199,107,Museum,1,A,41,14,Marlow,Brook,North,West,Middle
Dogwood St,201,299,108,Museum,1,A,41,14,Marlow,Brook,North,West,Middle
Dogwood St,301,399,108,Museum,1,A,41,14,Marlow,Brook,North,West,Middle
Dogwood St,401,499,109,Town Hall,2,B,42,14,Marlow,Brook,North,West,Middle
Dogwood St,501,599,109,Town Hall,2,B,42,14,Marlow,Brook,North,West,Lower
Dogwood St,601,699,110,Town Hall,2,B,42,14,Marlow,Brook,North,East,Lower
Dogwood St,701,799,110,Town Hall,2,B,42,14,Marlow,Brook,North,East,Lower
Dogwood St,801,899,111,Boathouse,3,C,43,15,Marlow,Brook,North,East,Lower
Dogwood St,901,999,111,Boathouse,3,C,43,15,Marlow,Brook,North,East,Upper
Dogwood St,1001,1099,112,Boathouse,3,C,43,15,Marlow,Brook,North,East,Upper
Dogwood St,1101,1199,112,Boathouse,3,C,43,15,Marlow,Brook,North,East,Upper
Elm St,1,99,107,Museum,1,A,41,14,Marlow,Brook,North,West,Middle
Elm St,101,199,107,Museum,1,A,41,14,Marlow,Brook,North,West,Middle
Elm St,201,299,108,Museum,1,A,41,14,Marlow,Brook,North,West,Middle
Elm St,301,399,108,Museum,1,A,41,14,Marlow,Brook,North,West,Middle
Elm St,401,499,109,Town Hall,2,B,42,14,Marlow,Brook,North,West,Lower
Elm St,501,599,109,Town Hall,2,B,42,14,Marlow,Brook,North,West,Lower
Elm St,601,699,110,Town Hall,2,B,42,14,Marlow,Brook,North,East,Lower
Elm St,701,799,110,Town Hall,2,B,42,14,Marlow,Brook,North,East,Lower
Elm St,801,899,111,Boathouse,,C,43,15,Marlow,Brook,North,East,Upper
Elm St,901,999,111,Boathouse,3,C,43,15,Marlow,Brook,North,East,Upper
Elm St,1001,1099,112,Boathouse,3,C,43,15,Marlow,Brook,North,East,Upper
Elm St,1101,1199,112,Boathouse,3,C,43,15,Marlow,Brook,North,East,Upper
Fir St,1,99,107,Museum,1,A,41,14,Marlow,Brook,North,West,Middle
Fir St,101,199,107,Museum,1,A,41,14,Marlow,Brook,North,West,Middle
Fir St,201,299,108,Museum,1,A,41,14,Marlow,Brook,North,West,Middle
Fir St,301,399,108,Museum,1,A,41,14,Marlow,Brook,North,West,Lower
Fir St,401,499,109,Town Hall,2,B,42,14,Marlow,Brook,North,West,Lower
Fir St,501,599,109,Town Hall,2,B,42,14,Marlow,Brook,North,West,Lower
Fir St,601,699,110,Town Hall,2,B,42,14,Marlow,Brook,North,East,Lower
Fir St,701,799,110,Town Hall,2,B,42,14,Marlow,Brook,North,East,Upper
Fir St,801,899,111,Boathouse,3,C,43,15,Marlow,Brook,North,East,Upper
Fir St,901,999,111,Boathouse,3,C,43,15,Marlow,Brook,North,East,Upper
Fir St,1001,1099,112,Boathouse,3,C,43,15,Marlow,Brook,North,East,Upper
Fir St,1101,1199,112,Boathouse,3,C,43,15,Marlow,Brook,North,East,Middle
Grove St,1,99,113,Depot,4,D,41,14,Marlow,Carver,South,West,Middle
Grove St,101,199,113,Depot,4,D,41,14,Marlow,Carver,South,West,Middle
Grove St,201,299,114,Depot,4,D,41,14,Marlow,Carver,South,West,Lower
Grove St,301,399,114,Depot,4,D,41,14,Marlow,Carver,South,West,Lower
Grove St,401,499,115,Chapel,5,E,42,14,Marlow,Carver,South,West,Lower
Grove St,501,599,115,Chapel,5,E,42,14,Marlow,Carver,South,West,Lower
Grove St,601,699,116,Chapel,5,E,42,14,Marlow,Carver,South,East,Upper
Grove St,701,799,116,Chapel,5,E,42,14,Marlow,Carver,South,East,Upper
Grove St,801,899,117,Gym,6,F,43,15,Marlow,Carver,South,East,Upper
Grove St,901,999,117,Gym,6,F,43,15,Marlow,Carver,South,East,Upper
Grove St,1001,1099,118,Gym,6,F,43,15,Marlow,Carver,South,East,Middle
Grove St,1101,1199,118,Gym,6,F,43,15,Marlow,Carver,South,East,Middle
Hazel St,1,99,113,Depot,4,D,41,14,Marlow,Carver,South,West,Middle
Hazel St,101,199,113,Depot,4,D,41,14,Marlow,Carver,South,West,Lower
Hazel St,201,299,114,Depot,4,D,41,14,Marlow,Carver,South,West,Lower
Hazel St,301,399,114,Depot,4,D,42,14,Marlow,Carver,South,West,Lower
Hazel St,401,499,115,Chapel,5,E,42,14,Marlow,Carver,South,West,Lower
Hazel St,501,599,115,Chapel,5,E,42,14,Marlow,Carver,South,West,Upper
Hazel St,601,699,116,Chapel,5,E,42,14,Marlow,Carver,South,East,Upper
Hazel St,701,799,116,Chapel,5,E,42,14,Marlow,Carver,South,East,Upper
Hazel St,801,899,117,Gym,6,F,43,15,Marlow,Carver,South,East,Upper
Hazel St,901,999,117,Gym,6,F,43,15,Marlow,Carver,South,East,Middle
Hazel St,1001,1099,118,Gym,6,F,43,15,Marlow,Carver,South,East,Middle
Hazel St,1101,1199,118,Gym,6,F,43,15,Marlow,Carver,South,East,Middle
Ivy St,1,99,113,Depot,4,D,41,14,Marlow,Carver,South,West,Lower
Ivy St,101,199,113,Depot,4,D,41,14,Marlow,Carver,South,West,Lower
Ivy St,201,299,114,Depot,4,D,41,14,Marlow,Carver,South,West,Lower
Ivy St,301,399,114,Depot,4,D,41,14,Marlow,Carver,South,West,Lower
Ivy St,401,499,115,Chapel,5,E,42,14,Marlow,Carver,South,West,Upper
Ivy St,501,599,115,Chapel,5,E,42,14,Marlow,Carver,South,West,Upper
Ivy St,601,699,116,Chapel,5,E,42,14,Marlow,Carver,South,East,Upper
Ivy St,701,799,116,Chapel,5,E,42,14,Marlow,Carver,South,East,Upper
Ivy St,801,899,117,Gym,6,F,43,15,Marlow,Carver,South,East,Middle
Ivy St,901,999,117,Gym,6,F,43,15,Marlow,Carver,South,East,Middle
Ivy St,1001,1099,118,Gym,6,F,43,15,Marlow,Carver,South,East,Middle
Ivy St,1101,1199,118,Gym,6,F,43,15,Marlow,Carver,South,East,Middle
Juniper St,1,99,119,Lodge,4,D,41,14,Marlow,Dewey,South,West,Lower
Juniper St,101,199,119,Lodge,4,D,41,14,Marlow,Dewey,South,West,Lower
Juniper St,201,299,120,Lodge,4,D,41,14,Marlow,Dewey,South,West,Lower
Juniper St,301,399,120,Lodge,4,D,41,14,Marlow,Dewey,South,West,Upper
Juniper St,401,499,121,Market,5,E,42,14,Marlow,Dewey,South,West,Upper
Juniper St,501,599,121,Market,5,E,42,14,Marlow,Dewey,South,West,Upper
Juniper St,601,699,122,Market,5,E,42,14,Marlow,Dewey,South,East,Upper
Juniper St,701,799,122,Market,5,E,42,14,Marlow,Dewey,South,East,Middle
Juniper St,801,899,123,Annex,6,F,43,15,Marlow,Dewey,South,East,Middle
Juniper St,901,999,123,Annex,6,F,43,15,Marlow,Dewey,South,East,Middle
Juniper St,1001,1099,124,Annex,6,F,43,15,Marlow,Dewey,South,East,Middle
Juniper St,1101,1199,124,Annex,6,F,43,15,Marlow,Carver,South,East,Lower
Laurel St,1,99,119,Lodge,4,D,41,14,Marlow,Dewey,South,,Lower
Laurel St,101,199,119,Lodge,4,D,41,14,Marlow,Dewey,South,,Lower
Laurel St,201,299,120,Lodge,4,D,41,14,Marlow,Dewey,South,West,Upper
Laurel St,301,399,120,Lodge,4,D,41,14,Marlow,Dewey,South,West,Upper
Laurel St,401,499,121,Market,5,E,42,14,Marlow,Dewey,South,West,Upper
Laurel St,501,599,121,Market,5,E,42,14,Marlow,Dewey,South,West,Upper
Laurel St,601,699,122,Market,5,E,42,14,Marlow,Dewey,South,East,Middle
Laurel St,701,799,122,Market,5,E,42,14,Marlow,Dewey,South,East,Middle
Laurel St,801,899,123,Annex,6,F,43,15,Marlow,Dewey,South,East,Middle
Laurel St,901,999,123,Annex,6,F,43,15,Marlow,Dewey,South,East,Middle
Laurel St,1001,1099,124,Annex,6,F,43,15,Marlow,Dewey,South,East,Lower
Laurel St,1101,1199,124,Annex,6,F,43,15,Marlow,Dewey,South,East,Lower
Maple St,1,99,119,Lodge,4,D,41,14,Marlow,Dewey,South,West,Lower
Maple St,101,199,119,Lodge,4,D,41,14,Marlow,Dewey,South,West,Upper
Maple St,201,299,120,Lodge,4,D,41,14,Marlow,Dewey,South,West,Upper
Maple St,301,399,120,Lodge,4,D,41,14,Marlow,Dewey,South,West,Upper
Maple St,401,499,121,Market,5,E,42,14,Marlow,Dewey,South,West,Upper
Maple St,501,599,121,Market,5,E,42,14,Marlow,Dewey,South,West,Middle
Maple St,601,699,122,Market,5,E,42,14,Marlow,Dewey,South,East,Middle
Maple St,701,799,122,Market,5,E,42,14,Marlow,Dewey,South,East,Middle
Maple St,801,899,123,Annex,6,F,43,15,Marlow,Dewey,South,East,Middle
Maple St,901,999,123,Annex,6,F,43,15,Marlow,Dewey,South,East,Lower
Maple St,1001,1099,124,Annex,6,F,43,15,Marlow,Dewey,South,East,Lower
Maple St,1101,1199,124,Annex,6,F,43,15,Marlow,Dewey,South,East,Lower
