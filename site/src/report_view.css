.area-note q { display: block; font-weight: 400 }
