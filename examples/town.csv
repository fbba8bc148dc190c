Street,Precinct,Ward,School zone
Alder St,101,1,Adams
Birch St,101,1,Adams
Cedar St,101,1,Brook
Dock St,102,1,Brook
Elm St,102,1,Brook
Fir St,103,2,Adams
Gale St,103,2,Adams
Hill St,104,2,Brook
Ivy St,104,2,Brook
